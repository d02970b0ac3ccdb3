import ./contacts { Contact }
import ./samples { bowl, contact, plan_with }
import ./selection { Selection }

// Each log is a take of 6 s, and the seeds count up from 7.
fn trial_of(given: Plan, is_chosen: [Bool], logs: [List<Contact>]) -> Trial {
  selection = Selection { is_chosen }
  bowls = selection.bowls(given.bowls)
  takes = List.filled_by(logs.size, at => Take.of(logs[at], 7 + at, bowls, given.wish, 6))
  Trial { selection, takes, score: score.score_of(takes, given.wish, 6) }
}

test "the summary gives the trials, the bowls and the intervals" {
  given = plan_with([bowl("C4"), bowl("G4"), bowl("F#4+5", 9.5), bowl("A4")])
  bowls = given.bowls[..3]
  log = [contact(0, 1), contact(0, 1), contact(0, 2)]
  trials = [
    trial_of(given, [true, false, false, true], [[]]),
    trial_of(given, [true, true, true, false], [log]),
  ]

  piece = Piece { trials, best_trial: 1, saved_take: 0, performance: Performance { bowls, log } }
  expect summary(given, piece, 6, :once) == """
    trial  bowls  chimes/min  density  harmony  score
        1      2         0.0      0.0      0.0    0.0
        2      3        30.0     75.0     66.7   56.3  best

    Trial 2 is the best, with a score of 56.3 out of 100.
    It chimes 30.0 times a minute, and you asked for 40.

    Float these 3 of your 4 bowls:
      C4      15 cm  C4     3 chimes
      G4      15 cm  G4     2 chimes
      F#4+5  9.5 cm  F#4+5   1 chime

    The intervals that met:
      tritone  1  not wanted
      fifth    2
    """
}
