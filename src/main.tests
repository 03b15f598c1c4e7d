// These tests run the real main on a simulated machine.
import server/scenarios { CommandResult, run_command }

const family: Str = embed "../examples/family.json"
const family_plan: Str = embed "../examples/family.out"

// Runs the command where family.json holds this text.
fn run_on(household: Str, arguments: Str, check: fn(CommandResult)) {
  scenarios.run(main, autostart: false, files: [("family.json", household)], () => {
    check(run_command(arguments))
  })
}

test "the example's runs are printed" with scenarios {
  run_on(family, "family.json", ran => { expect ran == CommandResult { stdout: family_plan } })
}

test "a ride that can't be arranged is named, and the others still go" with scenarios {
  run_on(family.replace(`minutes": 35`, `minutes": 15`), "family.json --rounds 200", ran => {
    expect ran.exit_code == 1 and ran.stdout.count("Drop off") == 4
    expect ran.stdout.lines()[..3] == [
      "NOT ARRANGED",
      "  Kai has no ride from Home to Northgate High, due by 08:25.",
      "    Going straight there takes 16 minutes, and the limit is 15.",
    ]
  })
}

test "a mistake in the file is named, and nothing is planned" with scenarios {
  run_on(family.replace(`["Ruth"]`, `["Ruht"]`), "family.json", ran => {
    expect ran
      == CommandResult { exit_code: 2, stderr: "school-runs: Mia: no adult is named Ruht\n" }
  })
}

test "a missing file is named" with scenarios {
  run_on(family, "other.json", ran => {
    expect ran.exit_code == 2
      and ran.stderr == "school-runs: \"other.json\": no such file or folder\n"
  })
}
