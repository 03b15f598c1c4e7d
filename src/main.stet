// school-runs HOUSEHOLD
import cli
import io
import system
import ./household_file

// Plans a foster family's morning school runs.
data Options { household: cli.File }

Options is cli.Cli { household as "HOUSEHOLD" }

const bad_input: u8 = 2

fn complain(exit_code: u8, message: Str) -> u8 {
  io.report(exit_code, "school-runs: {system.unquoted_line(message)}")
}

fn main() -> u8 {
  options = cli.read<Options>("school-runs") catch e { return cli.report(e) }
  source = io.read(options.household.path()) catch e { return complain(bad_input, "{e}") }
  house = household_file.read(source) catch e { return complain(bad_input, e.message) }
  Console.print("{house.children.size.with_noun("child", "children")} to take")
  0
}
