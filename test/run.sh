#!/bin/sh
# Runs the built program, $PROGRAM, with its real Python, in an empty folder.
set -eu
examples=$(dirname "$0")/../examples

expect_exit() {
  expected=$1
  shift
  code=0
  "$PROGRAM" "$@" > out 2> err || code=$?
  [ "$code" = "$expected" ] || { echo "$*: exit code $code, not $expected: $(cat err)"; exit 1; }
}

expect_exit 0 "$examples/family.json"
diff "$examples/family.out" out

# With no adults, every child is named.
sed '/"free_from"/d; s/"drivers": \[[^]]*\]/"drivers": []/' "$examples/family.json" > nobody.json
expect_exit 1 nobody.json
[ "$(grep -c 'No approved driver has a car to drive' out)" = 5 ]

# With no children, nobody drives.
sed '/"drivers"/d; /"ready_at"/d; s/\[\["Mia", "Leo"\]\]/[]/' "$examples/family.json" > empty.json
expect_exit 0 empty.json
grep -q 'Ruth has no run' out

expect_exit 0 --off amara "$examples/off_school/two.json" --off JORDAN
diff "$examples/off_school/two.out" out

expect_exit 2 "$examples/family.json" --off Noah
[ ! -s out ]
grep -q 'no child is named Noah' err

expect_exit 2 missing.json
grep -q 'no such file or folder' err

# A page that couldn't be written mustn't look like a morning that's arranged.
if [ -w /dev/full ]; then
  code=0
  "$PROGRAM" "$examples/family.json" > /dev/full 2> err || code=$?
  [ "$code" = 3 ] || { echo "lost output: exit code $code, not 3: $(cat err)"; exit 1; }
  grep -q 'the output is incomplete' err
fi
