// Decides which selections to try, round by round, and picks the best.
import ./current { Current }
import ./drift { fastest_current, simulate_drift }
import ./piece { Piece }
import ./plan { Plan }
import ./proposals { Proposer, always_bowls_fit }
import ./selection { Selection, follows_marks }
import ./takes { most_typical }
import ./trial { Settings, Trial, has_its_takes, replay, run_round, run_trial }

// This many trials run side by side, and the next ones learn from them. It doesn't depend on the
// number of cores, so that every machine makes the same piece.
const round_size = 8

pub table NoPiece | message: Str {
  no_room         | "it takes two bowls that together cover no more than half of the pool"
  crowded         | "the bowls that are marked always cover more than half of the pool"
  torrent         | "together the pumps drive the water at over 200 cm/s, which is too fast to simulate"
  silence         | "no bowls chimed in any trial, so try stronger pumps, a smaller pool or more --seconds"
}

// Neither this nor what renders a piece may use a port, so the same input gives the same piece.
pub fn compose(plan: Plan, settings: Settings) -> Piece uses nothing {
  claim if succeeds { piece.follows_the_rules(result, plan, settings) }

  // Each trial's takes are drifts of its own bowls in her pool, and they earn its score.
  claim if succeeds {
    every trial in result.trials {
      trial == run_trial(plan, Current.new(plan.pool), settings, trial.selection)
    }
  }

  // Every trial that's run is kept, and there's always a piece if any take of any of them chimed.
  claim every run_round(_, _, _, _) returned tried {
    if succeeds { are_kept(tried, result.trials) } else { are_silent(tried) }
  }

  // Her seed chooses the trials, and the only other drift is the saved take's replay.
  claim before Proposer.new(given, seed) { identical(given, plan) and seed == settings.seed }
  claim never uses simulate_drift except [run_round, replay]
  claim replay.calls.size <= 1

  if not always_bowls_fit(plan) { fail NoPiece.crowded }
  current = Current.new(plan.pool)
  if current.top_speed() > fastest_current { fail NoPiece.torrent }
  proposer = Proposer.new(plan, settings.seed) else fail NoPiece.no_room

  trials = run_trials(plan, current, settings, proposer)
  best_trial = best_of(trials)
  saved_take = most_typical(trials[best_trial].takes) else fail NoPiece.silence
  performance = replay(plan, current, settings, trials[best_trial], saved_take)
  Piece { trials, best_trial, saved_take, performance }
}

spec fn are_kept(tried: [Trial], kept: [Trial]) -> Bool {
  every trial in tried { kept.has(trial) }
}

spec fn are_silent(tried: [Trial]) -> Bool {
  every trial in tried {
    every each in trial.takes { each.chimes == 0 }
  }
}

// The earliest trial wins a tie.
fn best_of(trials: [Trial]) -> Size {
  trials.find_max_by(trial => trial.score.total)
    else panic("a proposer always has a first selection")
}

// Runs fewer trials than the settings ask for only if it finds no new selection to try.
fn run_trials(
  plan: Plan,
  current: Current,
  settings: Settings,
  take proposer: Proposer,
) -> List<Trial> {
  proved require identical(proposer.plan, plan)

  claim every trial in result { trial == run_trial(plan, current, settings, trial.selection) }
  claim every run_round(_, _, _, _) returned tried { are_kept(tried, result) }
  claim result.size <= settings.trials
  claim every trial in result { follows_marks(trial.selection.is_chosen, plan.bowls) }

  // The saved take is chosen by these facts, and then drifted again.
  claim every trial in result { has_its_takes(trial, plan, current, settings) }

  var trials = List<Trial>()
  wanted_chimes =
    plan.wish.chimes_per_minute.chimes_in(settings.seconds * settings.takes).to_float()
  while trials.size < settings.trials {
    count = min(round_size, settings.trials - trials.size)
    round = next_round(edit proposer, trials, count, wanted_chimes)
    trials.append(run_round(plan, current, settings, round))
    if round.size < count { break }
  }

  trials
}

// The first round tries sizes from small to large. Each later one varies the best trials so far.
fn next_round(
  edit proposer: Proposer,
  trials: [Trial],
  count: Int,
  wanted_chimes: F64,
) -> List<Selection> {
  claim identical(proposer.plan, old proposer.plan)
  claim every selection in result { follows_marks(selection.is_chosen, proposer.plan.bowls) }

  leaders = trials.sorted_by(trial => -trial.score.total)
  var round = List<Selection>()
  for slot in 0..count {
    proposal = if leaders.is_empty() {
      proposer.fresh(F64(slot + 1) / F64(count))
    } else {
      // Following more than one leader keeps a lucky trial from steering the whole search.
      parent = leaders[slot % min(leaders.size, 4)]

      // A silent trial counts as half a chime.
      proposer.vary(parent.selection, wanted_chimes / max(F64(parent.score.chimes), 0.5))
    }

    round.push(proposal else break)
  }

  round
}
