import cli
import io
import system
import ./chosen
import ./output
import ./plan { BadPlan }
import ./report
import ./search { NoPiece }
import ./timing { Playback, Seconds }
import ./trial { Settings, TakeCount, TrialCount, has_seeds_for }

// Chooses which bowls to float in a pool, and renders how they chime.
data Options {
  plan: cli.File,           // a JSON file with the pool, the bowls and your wish
  out: cli.File,            // the folder for the sound, the log, the picture and the chosen set
  seconds: Seconds = 120,   // how long the bowls drift in each take
  trials: TrialCount = 96,  // how many selections to try, at most
  takes: TakeCount = 1,     // how many times each selection drifts, with seeds that count up
  seed: Int = 1,            // another seed gives other eddies and other selections
  is_loop: Bool,            // make the sound a loop that's exactly --seconds long
} where has_seeds_for(takes, seed), "--seed is too large for that many takes"

Options is cli.Cli {
  plan as "PLAN", out as "-o --out FOLDER", is_loop as "--loop"
}

fn run(plan_file: Path, folder: Path, settings: Settings, playback: Playback) {
  // There's one search, of the plan as it was read.
  claim search.compose.calls.size <= 1
  claim before search.compose(searched, used) {
    last plan.parse returned parsed and identical(searched, parsed) and used == settings
  }

  // What's saved and reported is what that search found. So nothing is saved if it fails.
  claim before output.save(_, saved_plan, performance, seconds, saved_playback, _) {
    any search.compose(searched, _) returned found {
      identical(saved_plan, searched)
        and identical(performance, found.performance)
        and seconds == settings.seconds
        and saved_playback == playback
    }
  }

  // The set that's kept is the best trial's, and it's marked in the plan that was searched.
  claim before output.save(_, _, _, _, _, kept) {
    last chosen.marked_plan returned marked and kept == marked
  }

  claim before chosen.marked_plan(marked_text, selection) {
    last plan.parse(marked_text) returned _ and any search.compose returned found {
      selection == found.trials[found.best_trial].selection
    }
  }

  claim before report.summary(reported_plan, reported, seconds, reported_playback) {
    any search.compose(searched, _) returned found {
      identical(reported_plan, searched)
        and identical(reported, found)
        and seconds == settings.seconds
        and reported_playback == playback
    }
  }

  plan_text = io.read_text(plan_file)
  given = plan.parse(plan_text)

  // The trials can take a while, so find out first whether there's anywhere to save the result.
  io.make_folders(folder)
  if output.would_replace(folder, plan_file) {
    fail BadPlan { message: "the output would replace this file" }
  }

  piece = search.compose(given, settings)
  chosen_set = chosen.marked_plan(plan_text, piece.trials[piece.best_trial].selection)
  output.save(folder, given, piece.performance, settings.seconds, playback, chosen_set)
  Console.print(report.summary(given, piece, settings.seconds, playback))
}

fn report_error(exit_code: u8, message: Str) -> u8 {
  io.report(exit_code, "bowls: {system.unquoted_line(message)}")
}

fn main() -> u8 {
  // The run gets the options that she gave.
  claim before run(_, _, used, used_playback) {
    any cli.read<Options> returned given {
      used.seconds == given.seconds
        and used.trials == given.trials
        and used.takes == given.takes
        and used.seed == given.seed
        and (used_playback is :looped) == given.is_loop
    }
  }

  options = cli.read<Options>("bowls") catch e { return cli.report(e) }
  settings = Settings {
    seconds: options.seconds,
    trials: options.trials,
    takes: options.takes,
    seed: options.seed,
  }

  playback: Playback = if options.is_loop { :looped } else { :once }
  run(options.plan.path(), options.out.path(), settings, playback) catch failure {
    return match failure {
      NoPiece(reason) => report_error(1, reason.message)
      BadPlan(e) => report_error(2, "{options.plan}: {e.message}")
      io.Error(e) => report_error(2, e.unquoted())
    }
  }

  0
}
