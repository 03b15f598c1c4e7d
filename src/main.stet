// school-runs [--rounds N] [--off NAME]... HOUSEHOLD
import cli
import io
import system
import ./comparison
import ./household_file
import ./morning { Morning }
import ./off_school
import ./old_plan { OldPlan }
import ./planner
import ./report

// Plans a foster family's morning school runs.
data Options {
  household: cli.File,
  rounds: Size = 2000,  // replan N times for each way of sharing out the cars
  off: List<Text>,      // a child who's off school today and needs no ride
}

Options is cli.Cli {
  household as "HOUSEHOLD", rounds as "--rounds N", off as "--off NAME"
}

const some_unarranged: u8 = 1
const bad_input: u8 = 2
const went_wrong: u8 = 3

data Failure { exit_code: u8, message: Text }

// The first thing printed names every missing ride, child who's off and drive to time, whatever
// goes wrong afterward.
claim before print(page) {
  print called or any planner.make_plan returned plan {
    report.names_missing_rides(page, plan)
      and report.names_those_off(page, plan)
      and report.asks_for_times(page, plan)
  }
}

claim never uses Stdout except [print, cli.read, cli.report]  // Those two print the help.

fn print(text: Str) {
  claim if succeeds { io.write_stdout(text) returned _ }

  io.write_stdout(text) catch e {
    fail Failure { exit_code: went_wrong, message: "the output is incomplete: {e}" }
  }
}

fn read_morning(file: cli.File, off: [Text]) -> Morning {
  claim if succeeds {
    any io.read(path) returned source {
      path == file.path() and any household_file.read(given) returned house {
        given == source and off_school.is_marked(result.house, house, off)
      }
    }
  }

  source = io.read(file.path()) catch e { fail Failure { exit_code: bad_input, message: "{e}" } }
  house = household_file.read(source) catch e {
    fail Failure { exit_code: bad_input, message: e.message }
  }

  today = off_school.mark(house, off) catch e {
    fail Failure { exit_code: bad_input, message: "--off: no child is named {e.name}" }
  }

  Morning.timed(today) catch e {
    fail Failure {
      exit_code: went_wrong,
      message: "the old module couldn't time the drives: {e.why}",
    }
  }
}

fn run(options: Options) -> u8 {
  // The plan is for the household that was read, with those off who were named.
  claim before planner.make_plan(morning, _) {
    any read_morning(file, off) returned found {
      file == options.household and off == options.off and identical(found, morning)
    }
  }

  claim planner.make_plan.calls.size <= 1

  claim if succeeds {
    print returned _ and any planner.make_plan returned plan {
      result == if report.has_missing_ride(plan) { 1 } else { 0 }
    }
  }

  morning = read_morning(options.household, options.off)
  plan = planner.make_plan(morning, options.rounds)

  // The runs are printed first, so that the family has them even if the old planner fails.
  print(report.describe(plan))
  before = OldPlan.of(morning) catch e {
    fail Failure { exit_code: went_wrong, message: "there's no old plan to compare with: {e.why}" }
  }

  print("\n" + comparison.describe(plan, before))
  if plan.misses_a_ride() { some_unarranged } else { 0 }
}

fn main() -> u8 {
  claim planner.make_plan.calls.size <= 1
  claim every run returned exit_code { result == exit_code }

  options = cli.read<Options>("school-runs") catch e { return cli.report(e) }
  run(options) catch failure {
    io.report(failure.exit_code, "school-runs: {system.unquoted_line(failure.message)}")
  }
}
