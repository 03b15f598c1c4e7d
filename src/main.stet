// school-runs [--rounds N] HOUSEHOLD
import cli
import io
import system
import ./household_file
import ./morning { Morning }
import ./planner
import ./report

// Plans a foster family's morning school runs.
data Options {
  household: cli.File,
  rounds: Size = 2000,  // replan N times for each way of sharing out the cars
}

Options is cli.Cli { household as "HOUSEHOLD", rounds as "--rounds N" }

const some_unarranged: u8 = 1
const bad_input: u8 = 2
const went_wrong: u8 = 3

fn complain(exit_code: u8, message: Str) -> u8 {
  io.report(exit_code, "school-runs: {system.unquoted_line(message)}")
}

fn main() -> u8 {
  options = cli.read<Options>("school-runs") catch e { return cli.report(e) }
  source = io.read(options.household.path()) catch e { return complain(bad_input, "{e}") }
  house = household_file.read(source) catch e { return complain(bad_input, e.message) }
  morning = Morning.timed(house) catch e {
    return complain(went_wrong, "the old module couldn't time the drives: {e.why}")
  }

  plan = planner.make_plan(morning, options.rounds)
  io.write_stdout(report.describe(plan)) catch e {
    return complain(went_wrong, "the output is incomplete: {e}")
  }

  if plan.rides.has(none) { some_unarranged } else { 0 }
}
