import cli
import io
import system
import ./plan
import ./report
import ./search { Settings, TrialCount }
import ./timing { Seconds }

// Chooses which bowls to float in a pool, by simulating how they drift and chime.
data Options {
  plan: cli.File,           // a JSON file with the pool, the bowls and your wish
  seconds: Seconds = 120,   // how long the bowls drift in each trial
  trials: TrialCount = 96,  // how many selections to try, at most
  seed: Int = 1,            // another seed gives other eddies and other selections
}

Options is cli.Cli { plan as "PLAN" }

fn report_error(exit_code: u8, message: Str) -> u8 {
  io.report(exit_code, "bowls: {system.unquoted_line(message)}")
}

fn main() -> u8 {
  options = cli.read<Options>("bowls") catch e { return cli.report(e) }
  text = io.read_text(options.plan.path()) catch e { return report_error(2, e.unquoted()) }
  given = plan.parse(text) catch e { return report_error(2, "{options.plan}: {e.message}") }

  settings = Settings { seconds: options.seconds, trials: options.trials, seed: options.seed }
  piece = search.compose(given, settings) catch e { return report_error(1, e.message) }
  Console.print(report.summary(given, piece, settings.seconds))
  0
}
