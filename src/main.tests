// These tests run the real main on a simulated machine.
import glue
import server/scenarios { CommandResult, run_command }
import ./generated
import ./household_json
import ./old_module { DriveMinutes, OldModule }
import ./page

const family: Str = embed "../examples/family.json"
const family_plan: Str = embed "../examples/family.out"
const examples = embed "../examples/"

// The text of a file in examples/.
fn example(path: Str) -> Text {
  (_, contents) = examples.first_where(((name, _)) => name == path) else panic("no such file")
  contents.utf8_lossy()
}

// Runs the command where family.json holds this text.
fn run_on(household: Str, arguments: Str, check: fn(CommandResult)) {
  scenarios.run(main, autostart: false, files: [("family.json", household)], () => {
    check(run_command(arguments))
  })
}

test "the example's runs are printed" with scenarios {
  run_on(family, "family.json", ran => { expect ran == CommandResult { stdout: family_plan } })
}

test "a ride that can't be arranged is named, and the others still go" with scenarios {
  run_on(family.replace(`minutes": 35`, `minutes": 15`), "family.json --rounds 200", ran => {
    expect ran.exit_code == 1 and ran.stdout.count("Drop off") == 4
    expect ran.stdout.lines()[..3] == [
      "NOT ARRANGED",
      "  Kai has no ride from Home to Northgate High, due by 08:25.",
      "    Going straight there takes 16 minutes, and the limit is 15.",
    ]
  })
}

test "a plan that gets round a slow drive asks for the times that it rests on" with scenarios {
  river = family
    .replace(`"minutes": 15`, `"minutes": 45`)
    .replace(`"due_by": "08:35"`, `"due_by": "08:50"`)
  run_on(river, "family.json", ran => {
    expect ran == CommandResult { stdout: example("slow_drives/river.out") }
  })
}

test "drives are listed only if a timed one is slow, and after missing rides" with scenarios {
  name = each("five_above", "six_above", "all_timed", "tie", "two_runs", "not_arranged")
  run_on(example("slow_drives/{name}.json"), "family.json", ran => {
    expect ran == CommandResult {
      exit_code: if name == "not_arranged" { 1 } else { 0 },
      stdout: example("slow_drives/{name}.out"),
    }
  })
}

test "no child is left at home with no adult for longer than their limit" with scenarios {
  name =
    each("no_limit", "waits", "waits_less", "earlier_trip", "not_arranged", "gran", "one_adult")
  run_on(example("home_alone/{name}.json"), "family.json", ran => {
    expect ran == CommandResult {
      exit_code: if name is "not_arranged" | "gran" { 1 } else { 0 },
      stdout: example("home_alone/{name}.out"),
    }
  })
}

test "time at home between the adults' hours is listed, but not counted" with scenarios {
  (name, arguments) = each(("gap", "family.json"), ("two_gaps", "family.json --off Jordan"))
  run_on(example("home_alone/{name}.json"), arguments, ran => {
    expect ran == CommandResult { stdout: example("home_alone/{name}.out") }
  })
}

test "an adult with an empty car waits at home between trips" with scenarios {
  run_on(example("home_alone/waits_between_trips.json"), "family.json", ran => {
    expect ran == CommandResult { stdout: example("home_alone/waits_between_trips.out") }
  })
}

test "a bad limit on time alone is refused" with scenarios {
  bad = example("home_alone/waits_less.json").replace(`alone_minutes": 5`, `alone_minutes": -1`)
  run_on(bad, "family.json", ran => {
    expect ran.exit_code == 2 and ran.stdout == "" and ran.stderr.contains("home_alone_minutes")
  })
}

test "those who are off are named, and the others' rides are planned" with scenarios {
  (name, arguments) = each(
    ("one", "family.json --off Kai"),
    ("sibling", "family.json --off Leo"),
    ("two", "--off amara --off JORDAN family.json --off Amara"),
    ("group_of_three", "family.json --off Mia"),
    ("not_arranged", "family.json --off Amara"),
    ("sibling_who_cant_go", "family.json --off Mia"),
  )

  run_on(example("off_school/{name}.json"), arguments, ran => {
    expect ran == CommandResult {
      exit_code: if name == "not_arranged" { 1 } else { 0 },
      stdout: example("off_school/{name}.out"),
    }
  })
}

test "everyone may be off" with scenarios {
  arguments = "family.json --off Kai --off Amara --off Jordan --off Leo --off Mia"
  run_on(example("off_school/one.json"), arguments, ran => {
    expect ran == CommandResult { stdout: example("off_school/everyone.out") }
  })
}

test "a child is told what they lack, or which sibling holds them back" with scenarios {
  name = each("no_car_or_time", "held_back_by_sibling")
  run_on(example("reasons/{name}.json"), "family.json", ran => {
    expect ran == CommandResult { exit_code: 1, stdout: example("reasons/{name}.out") }
  })
}

test "siblings with no run together aren't promised one apart" with scenarios {
  run_on(example("reasons/not_together.json"), "family.json", ran => {
    expect ran == CommandResult { exit_code: 1, stdout: example("reasons/not_together.out") }
  })
}

test "siblings are told when it's their own limits on time alone that stop them" with scenarios {
  (name, arguments) = each(("own_limits", "family.json"), ("others_limit", "family.json --off Kai"))
  run_on(example("reasons/{name}.json"), arguments, ran => {
    expect ran == CommandResult { exit_code: 1, stdout: example("reasons/{name}.out") }
  })
}

test "the old plan isn't blamed for a seat that one child leaves as another gets in"
    with scenarios {
  run_on(example("old_plan/seat_handed_on.json"), "family.json", ran => {
    expect ran == CommandResult { stdout: example("old_plan/seat_handed_on.out") }
  })
}

test "a drive may be timed each way, and a stop may take no time" with scenarios {
  run_on(example("edges/timed_each_way.json"), "family.json", ran => {
    expect ran == CommandResult { stdout: example("edges/timed_each_way.out") }
  })
}

test "a thousand minutes are printed with a comma" with scenarios {
  run_on(example("edges/thousand_minutes.json"), "family.json", ran => {
    expect ran == CommandResult { exit_code: 1, stdout: example("edges/thousand_minutes.out") }
  })
}

test "a morning is planned even with no rounds, or no children" with scenarios {
  (name, arguments) = each(("one_child", "family.json --rounds 0"), ("no_children", "family.json"))
  run_on(example("edges/{name}.json"), arguments, ran => {
    expect ran == CommandResult { stdout: example("edges/{name}.out") }
  })
}

test "a mistake in the file is reported before a wrong name after --off" with scenarios {
  run_on(example("edges/groups_of_one.json"), "family.json --off Noah", ran => {
    expect ran.exit_code == 2 and ran.stdout == "" and ran.stderr.contains("travel_together")
  })
}

test "a name that isn't a child's is refused" with scenarios {
  name = each("Noah", "Ruth")
  run_on(example("off_school/one.json"), "family.json --off Kai --off {name}", ran => {
    expect ran
      == CommandResult { exit_code: 2, stderr: "school-runs: --off: no child is named {name}\n" }
  })
}

test "a mistake in the entry of a child who's off is still named" with scenarios {
  run_on(family.replace(`["Ruth"]`, `["Ruht"]`), "family.json --off Mia", ran => {
    expect ran
      == CommandResult { exit_code: 2, stderr: "school-runs: Mia: no adult is named Ruht\n" }
  })
}

test "the help has the option for a child who's off" with scenarios {
  run_on(family, "--help", ran => {
    expect ran.exit_code == 0 and ran.stdout.contains("--off NAME")
  })
}

test "a mistake in the file is named, and nothing is planned" with scenarios {
  run_on(family.replace(`["Ruth"]`, `["Ruht"]`), "family.json", ran => {
    expect ran
      == CommandResult { exit_code: 2, stderr: "school-runs: Mia: no adult is named Ruht\n" }
  })
}

test "a missing file is named" with scenarios {
  run_on(family, "other.json", ran => {
    expect ran.exit_code == 2
      and ran.stderr == "school-runs: \"other.json\": no such file or folder\n"
  })
}

test "if the old planner fails, the runs are still printed" with scenarios {
  OldModule.plan.answer_next(glue.LibraryError { message: "KeyError" })
  run_on(family, "family.json", ran => {
    expect ran == CommandResult {
      exit_code: 3,
      stdout: family_plan.cut_text("\nCompared").0,
      stderr: "school-runs: there's no old plan to compare with: KeyError\n",
    }
  })
}

test "a missing ride is still named if the old planner fails" with scenarios {
  OldModule.plan.answer_next(glue.LibraryError { message: "KeyError" })
  run_on(family.replace(`minutes": 35`, `minutes": 15`), "family.json --rounds 20", ran => {
    expect ran.exit_code == 3 and ran.stdout.starts_with("NOT ARRANGED\n  Kai has no ride")
  })
}

test "a mistake in the command line is refused" with scenarios {
  run_on(family, each("", "family.json --rounds -1", "family.json --off"), ran => {
    expect ran.exit_code == 2 and ran.stdout == "" and ran.stderr.starts_with("school-runs")
  })
}

test "if the drives can't be timed, nothing is planned" with scenarios {
  OldModule.time_drives.answer_next(glue.LibraryError { message: "KeyError" })
  run_on(family, "family.json", ran => {
    expect ran == CommandResult {
      exit_code: 3,
      stderr: "school-runs: the old module couldn't time the drives: KeyError\n",
    }
  })
}

test "if the timed drives can't be estimated, nothing is planned" with scenarios {
  OldModule.estimate_timed_drives.answer_next(glue.LibraryError { message: "KeyError" })
  run_on(family, "family.json", ran => {
    expect ran == CommandResult {
      exit_code: 3,
      stderr: "school-runs: the old module couldn't time the drives: KeyError\n",
    }
  })
}

// Every drive is timed in the file, so Python should give back the sample's own times.
test "from any file to its page, every rule is kept" (seed: Int, size: u8) with scenarios {
  set_time_limit(120s)
  unlimited = generated.of_any_kind(seed, Int(size % 13))
  limited = generated.with_limits(unlimited, seed, 60)
  morning = each(unlimited, limited, generated.with_gaps(limited, seed))
  run_on(household_json.as_file(morning.house), "family.json --rounds 10", ran => {
    taken = page.expect_safe_runs(morning, ran.stdout)
    for who, child in morning.house.children {
      expect ran.stdout.count("  {child.name} has no ride from ") == Int(not taken.has(who))
    }

    section = page.home_alone_section(morning, ran.stdout)
    expect ran.stdout.count("At home with no adult") == Int(not section.is_empty())
    expect section.is_empty() or ran.stdout.contains("\n\n{section}\nCompared with")
    expect ran.exit_code == if taken.size == morning.house.children.size { 0 } else { 1 }
    expect ran.stderr == ""
  })
}

fn names_off(morning: Morning) -> List<Text> {
  morning.house.children.filter(child => child.is_off).map(child => child.name)
}

// In capitals, and in the reverse of the file's order.
fn off_arguments(morning: Morning) -> Text {
  names_off(morning).reversed().map(name => "--off '{name.upper_ascii()}'").join(" ")
}

// Where the line about those who are off belongs, and the line with its blank one.
fn off_section(morning: Morning, ran: CommandResult) -> (Size, Text) {
  var names = names_off(morning)
  last = names.pop() else panic("someone is off")
  others = if names.is_empty() { "" } else { names.join(", ") + " and " }
  at = if ran.exit_code == 0 { 0 } else { ran.stdout.cut_text("\n\n").0.size + 2 }
  (at, "Off school today: {others}{last}\n\n")
}

test "with some children off, every rule is still kept" (seed: Int, size: u8) with scenarios {
  set_time_limit(120s)
  limited = generated.with_limits(generated.of_any_kind(seed, 1 + Int(size % 12)), seed, 60)
  usual = each(limited, generated.with_gaps(limited, seed))
  morning = generated.with_some_off(usual, seed)
  arguments = "family.json --rounds 10 {off_arguments(morning)}"
  run_on(household_json.as_file(usual.house), arguments, ran => {
    taken = page.expect_safe_runs(morning, ran.stdout)
    for who, child in morning.house.children {
      missing = ran.stdout.count("  {child.name} has no ride from ")
      expect Int(child.is_off) + Int(taken.has(who)) + missing == 1
      expect ran.stdout.count("  {child.name}'s ride ") == Int(not child.is_off)
    }

    (at, section) = off_section(morning, ran)
    expect ran.stdout[at..].starts_with(section)
    expect ran.stdout.contains("\n\n{page.home_alone_section(morning, ran.stdout)}\nCompared with")

    needed = morning.house.children.count(child => not child.is_off)
    expect ran.exit_code == if taken.size == needed { 0 } else { 1 }
    expect ran.stderr == ""
  })
}

test "a child with no limit who's off is as if cut from the file" (seed: Int, size: u8)
    with scenarios {
  set_time_limit(120s)
  unlimited = generated.of_any_kind(seed, 1 + Int(size % 10))
  var usual = each(unlimited, generated.with_limits(unlimited, seed, 60))
  morning = generated.with_some_off(usual, seed)
  off = names_off(morning)
  for edit child in usual.house.children {
    if off.has(child.name) { child.home_alone_limit = none }
  }

  var cut = copy usual.house
  cut.children.retain(child => not off.has(child.name))
  (whole, rest) = (household_json.as_file(usual.house), household_json.as_file(cut))
  scenarios.run(main, autostart: false, files: [("family.json", whole), ("cut.json", rest)], () => {
    by_hand = run_command("cut.json --rounds 10")
    expect by_hand.stderr == ""

    var expected = by_hand.stdout
    (at, section) = off_section(morning, by_hand)
    expected.insert(at, section)
    expect run_command("{off_arguments(morning)} family.json --rounds 10")
      == CommandResult { ..by_hand, stdout: expected }
  })
}

// The first run is told that each timed drive matched its estimate, so it has no section to print.
test "slow drives add their section and change nothing else" (seed: Int, size: u8) with scenarios {
  set_time_limit(120s)
  (house, estimates) = generated.partly_timed(seed, Int(size % 9))
  morning = Morning.timed(house)
  scenarios.run(
    main,
    autostart: false,
    files: [("family.json", household_json.as_file(house))],
    () => {
      as_timed = house.timed_drives.map(drive => DriveMinutes(drive.minutes))
      OldModule.estimate_timed_drives.answer_next(as_timed)
      plain = run_command("family.json --rounds 10")
      expect plain.stderr == "" and not plain.stdout.contains("TIME THESE DRIVES")

      var expected = plain.stdout
      before_runs = if plain.exit_code == 0 { 0 } else { expected.cut_text("\n\n").0.size + 2 }
      expected.insert(before_runs, page.drives_to_time_section(morning, estimates, plain.stdout))
      expect run_command("family.json --rounds 10") == CommandResult { ..plain, stdout: expected }
    },
  )
}
