// What a search finds, and the rules that `search.compose` is proved to keep.
import ./current { Current }
import ./drift { simulate_drift }
import ./performance { Performance }
import ./plan { Plan, has_distinct_names }
import ./selection { are_among, follows_marks }
import ./takes { is_most_typical }
import ./trial { Settings, Trial }

// `best_trial` is a position in `trials`, and `saved_take` is one in that trial's takes.
// `performance` is what happens in that take.
pub data Piece { trials: List<Trial>, best_trial: Size, saved_take: Size, performance: Performance }

pub spec fn follows_the_rules(piece: Piece, plan: Plan, settings: Settings) -> Bool {
  has_allowed_trials(piece, plan, settings)
    and has_best_choice(piece)
    and performs_saved_take(piece, plan, settings)
    and floats_her_bowls(piece, plan)
}

// There are no more trials than she asked for. Each has all of her always bowls, and none of her
// never bowls.
spec fn has_allowed_trials(piece: Piece, plan: Plan, settings: Settings) -> Bool {
  piece.trials.size <= settings.trials
    and every trial in piece.trials { follows_marks(trial.selection.is_chosen, plan.bowls) }
}

// No trial scored more than the best one, and the saved take is that trial's most typical.
spec fn has_best_choice(piece: Piece) -> Bool {
  if piece.best_trial >= piece.trials.size { return false }
  best = piece.trials[piece.best_trial]
  is_most_typical(best.takes, piece.saved_take)
    and every trial in piece.trials { trial.score.total <= best.score.total }
}

// The performance is the best trial's bowls, drifting with the saved take's seed, and it's never
// silent.
spec fn performs_saved_take(piece: Piece, plan: Plan, settings: Settings) -> Bool {
  Performance { bowls, log } = piece.performance
  best = piece.trials[piece.best_trial]
  seed = best.takes[piece.saved_take].seed
  identical(bowls, best.selection.bowls(plan.bowls))
    and seed == settings.seed + piece.saved_take
    and log == simulate_drift(Current.new(plan.pool), bowls, settings.seconds, seed)
    and not log.is_empty()
}

// The bowls are hers, and none is used twice.
spec fn floats_her_bowls(piece: Piece, plan: Plan) -> Bool {
  bowls = piece.performance.bowls
  are_among(bowls, plan.bowls) and if has_distinct_names(plan.bowls) { has_distinct_names(bowls) }
}
