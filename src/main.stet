import cli
import io
import system
import ./plan

// Lists the bowls in a plan.
data Options { plan: cli.File }

Options is cli.Cli { plan as "PLAN" }

fn report_error(exit_code: u8, message: Str) -> u8 {
  io.report(exit_code, "bowls: {system.unquoted_line(message)}")
}

fn main() -> u8 {
  options = cli.read<Options>("bowls") catch e { return cli.report(e) }
  text = io.read_text(options.plan.path()) catch e { return report_error(2, e.unquoted()) }
  given = plan.parse(text) catch e { return report_error(2, "{options.plan}: {e.message}") }
  for bowl in given.bowls { Console.print("{bowl.name} {bowl.pitch}") }
  0
}
