import ./performance { Performance }
import ./plan { Pool, Pump }
import ./samples { bowl, chromatic_bowls, marked, plan_with, small_plan }
import ./score { Score, score_of }
import ./takes { Take }

test "the piece is the best of the trials, and has only her bowls, once each" {
  given = plan_with(chromatic_bowls())
  settings = Settings { seconds: 10, trials: each(1, 8, 11), seed: each(1, 2) }
  piece = compose(given, settings)
  expect piece.trials.size == settings.trials
  expect Set.of(piece.trials.map(trial => trial.selection)).size == settings.trials

  Performance { bowls, log } = piece.performance
  earned = score_of([Take.of(log, settings.seed, bowls, given.wish, 10)], given.wish, 10)
  expect piece.trials.all(trial => trial.score.total <= earned.total)
  expect piece.performance.bowls.all(chosen => given.bowls.has(chosen))
  expect Set.of(piece.performance.bowls.map(chosen => chosen.name)).size
    == piece.performance.bowls.size
}

test "each trial scores as its takes' logs do end to end, and a typical take of the best is played" {
  given = plan_with(chromatic_bowls())
  (takes, seed) = each((2, 1), (5, -2))
  piece = compose(given, Settings { seconds: 5, trials: 11, takes, seed })
  expect piece.trials.size == 11

  for at, trial in piece.trials {
    bowls = trial.selection.bowls(given.bowls)
    logs = List.filled_by(takes, k => simulate_drift(Current.new(given.pool), bowls, 5, seed + k))
    joined = logs.flat_map(log => log)
    earned = score_of([Take.of(joined, seed, bowls, given.wish, 5 * takes)], given.wish, 5 * takes)
    expect trial.score == earned and earned.total <= piece.trials[piece.best_trial].score.total
    if at != piece.best_trial { continue }

    average = F64(joined.size) / F64(takes)
    typical = logs.filter(log => not log.is_empty()).min_by(log => (F64(log.size) - average).abs())
    expect typical == piece.performance.log and typical == logs[piece.saved_take]
  }
}

test "over several takes, the search still steers toward the wish" {
  var given = plan_with(chromatic_bowls())
  given.wish.chimes_per_minute = 90
  piece = compose(given, Settings { seconds: 5, trials: 24, takes: 6, seed: 1 })

  // The first round only tries sizes, and the others aim for 45 chimes in all.
  steered = piece.trials[8..].map(trial => trial.score.chimes).sorted()
  expect 30 <= steered[8] <= 60
}

test "every trial has her always bowls and none of her never bowls, however they clash" {
  var given = plan_with(chromatic_bowls())
  for at in [0, 1, 6] { given.bowls[at].float = :always }
  for at in [4, 7, 12, 23] { given.bowls[at].float = :never }
  piece = compose(given, Settings { seconds: 5, trials: 20, takes: each(1, 2), seed: each(1, 2) })
  expect Set.of(piece.trials.map(trial => trial.selection)).size == 20
  for trial in piece.trials {
    expect [0, 1, 6].all(at => trial.selection.is_chosen[at])
    expect not [4, 7, 12, 23].any(at => trial.selection.is_chosen[at])
  }
}

test "one always bowl is blamed if it covers over half of the pool, and not if it's just alone" {
  settings = Settings { seconds: 5, trials: 3, seed: 1 }
  others = [bowl("C4"), bowl("G4")]
  expect compose(plan_with([marked(bowl("A4", 71.0), :always)] + others), settings) fails :crowded
  expect compose(plan_with([marked(bowl("A4", 70.0), :always)] + others), settings) fails :no_room
}

test "four bowls have only eleven selections to try" {
  piece = compose(plan.parse(small_plan), Settings { seconds: 20, trials: 50, seed: 1 })
  expect piece.trials.size == 11
}

test "the search comes near to the wish, whether it's sparse or busy" {
  var given = plan_with(chromatic_bowls())
  given.wish.chimes_per_minute = each(12, 90)
  piece = compose(given, Settings { seconds: 30, trials: 24, seed: 1 })
  score = piece.trials[piece.best_trial].score
  expect score.density >= 800_000 and score.harmony >= 700_000
}

test "the earliest trial wins a tie" {
  trials = [1, 5, 5, 2].map(total => Trial {
    selection: Selection { is_chosen: [] },
    takes: [],
    score: Score { chimes: 1, density: total, harmony: 0, total },
  })

  expect best_of(trials) == 1
}

test "there's no piece without two bowls, or without a current" {
  settings = Settings { seconds: 5, trials: 3, seed: 1 }
  expect compose(plan_with([bowl("A4")]), settings) fails :no_room
  still = Plan { ..plan.parse(small_plan), pool: Pool { diameter_m: 1.0, pumps: [] } }
  expect compose(still, Settings { ..settings, takes: each(1, 3) }) fails :silence
}

test "pumps that add up to a torrent are refused, but one at full speed isn't" {
  settings = Settings { seconds: 5, trials: 1, seed: 1 }
  pump = Pump { x_m: 0.0, y_m: -0.35, heading_degrees: 0.0, speed_cm_s: 100.0 }
  var given = plan.parse(small_plan)
  given.pool.pumps = [pump]
  expect compose(given, settings).trials.size == 1
  given.pool.pumps = List.filled(40, pump)
  expect compose(given, settings) fails :torrent
}

test "the limit on the current is 200 cm/s" {
  // Together these drive the water at 2.12 times their own speed.
  (speed_cm_s, is_refused) = each((94.0, false), (95.0, true))
  var given = plan.parse(small_plan)
  given.pool.pumps = List.filled(2, Pump { x_m: 0.0, y_m: -0.35, heading_degrees: 0.0, speed_cm_s })
  settings = Settings { seconds: 5, trials: 1, seed: 1 }
  if is_refused {
    expect compose(given, settings) fails :torrent
  } else {
    expect compose(given, settings) succeeds
  }
}

test "a pump on the wall makes the bowls chime, whether it points across the pool or along it" {
  (heading_degrees, speed_cm_s) = each((90.0, 25.0), (0.0, 100.0))
  var given = plan_with(chromatic_bowls())
  given.pool.pumps = [Pump { x_m: 0.0, y_m: -0.5, heading_degrees, speed_cm_s }]
  piece = compose(given, Settings { seconds: 10, trials: 1, seed: 1 })
  expect piece.performance.log.size > 10
}
