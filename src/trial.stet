// A trial drifts one selection once for each take, and scores those takes together.
import parallel
import ./current { Current }
import ./drift { simulate_drift }
import ./performance { Performance }
import ./plan { Plan }
import ./score { Score, score_of }
import ./selection { Selection }
import ./takes { Take }
import ./timing { Seconds }

pub type TrialCount = Int where 1 <= it
pub type TakeCount = Int where 1 <= it <= 100

// `seconds` is the length of each take, and `seed` is the first take's.
pub data Settings { seconds: Seconds, trials: TrialCount, takes: TakeCount = 1, seed: Int }
  where has_seeds_for(takes, seed)

pub fn has_seeds_for(takes: TakeCount, first_seed: Int) -> Bool {
  first_seed <= Int.max_value() - (takes - 1)
}

pub data Trial { selection: Selection, takes: List<Take>, score: Score }

pub fn run_trial(plan: Plan, current: Current, settings: Settings, selection: Selection) -> Trial {
  claim result.selection == selection
  claim result.score == score_of(result.takes, plan.wish, settings.seconds)
  claim result.takes.size == settings.takes and every at, each in result.takes {
    floated = selection.bowls(plan.bowls)
    heard = simulate_drift(current, floated, settings.seconds, settings.seed + at)
    each == Take.of(heard, settings.seed + at, floated, plan.wish, settings.seconds)
  }

  bowls = selection.bowls(plan.bowls)
  takes = parallel.filled_by(settings.takes, at => {
    seed = settings.seed + at
    log = simulate_drift(current, bowls, settings.seconds, seed)
    Take.of(log, seed, bowls, plan.wish, settings.seconds)
  })

  Trial { selection, takes, score: score_of(takes, plan.wish, settings.seconds) }
}

// A proof can't count the calls in a parallel loop, so the claims count this function's instead.
// Keep it to that one loop.
pub fn run_round(
  plan: Plan,
  current: Current,
  settings: Settings,
  round: [Selection],
) -> List<Trial> {
  // Each selection gives its own trial.
  claim result.size == round.size
    and every at, selection in round { result[at] == run_trial(plan, current, settings, selection) }

  // This follows from the claim above, but only if `run_trial` returns, and only here does the
  // prover know that it did. `compose` needs it to show that the take that it saves isn't silent.
  claim every at, trial in result {
    trial.selection == round[at] and has_its_takes(trial, plan, current, settings)
  }

  parallel.map(round, selection => run_trial(plan, current, settings, selection))
}

// Whether the trial has a take for each seed, with as many chimes as that seed's drift, and scores
// zero just if they're all silent.
pub spec fn has_its_takes(trial: Trial, plan: Plan, current: Current, settings: Settings) -> Bool {
  trial.takes.size == settings.takes
    and (trial.score.total == 0) == (every each in trial.takes { each.chimes == 0 })
    and every at, each in trial.takes {
      bowls = trial.selection.bowls(plan.bowls)
      each.seed == settings.seed + at
        and each.chimes == simulate_drift(current, bowls, settings.seconds, each.seed).size
    }
}

// The trials keep no logs, and drifting again gives the same one.
pub fn replay(
  plan: Plan,
  current: Current,
  settings: Settings,
  trial: Trial,
  at: Size,
) -> Performance {
  bowls = trial.selection.bowls(plan.bowls)
  Performance { bowls, log: simulate_drift(current, bowls, settings.seconds, trial.takes[at].seed) }
}
