// These tests run the real main on a simulated machine.
import server/scenarios { CommandResult, run_command }

const family: Str = embed "../examples/family.json"

// Runs the command where family.json holds this text.
fn run_on(household: Str, arguments: Str, check: fn(CommandResult)) {
  scenarios.run(main, autostart: false, files: [("family.json", household)], () => {
    check(run_command(arguments))
  })
}

test "the example is read" with scenarios {
  run_on(family, "family.json", ran => { expect ran.stdout == "5 children to take\n" })
}

test "a mistake in the file is named, and nothing is planned" with scenarios {
  run_on(family.replace(`["Ruth"]`, `["Ruht"]`), "family.json", ran => {
    expect ran
      == CommandResult { exit_code: 2, stderr: "school-runs: Mia: no adult is named Ruht\n" }
  })
}

test "a missing file is named" with scenarios {
  run_on(family, "other.json", ran => {
    expect ran.exit_code == 2
      and ran.stderr == "school-runs: \"other.json\": no such file or folder\n"
  })
}
