import ./samples { bowl, contact, plan_with }
import ./search { Trial }
import ./selection { Selection }

test "the summary gives the trials, the bowls and the intervals" {
  given = plan_with([bowl("C4"), bowl("G4"), bowl("F#4+5", 9.5), bowl("A4")])
  bowls = given.bowls[..3]
  log = [contact(0, 1), contact(0, 1), contact(0, 2)]
  earned = score.score_of(log, bowls, given.wish, 6)
  trials = [
    Trial {
      selection: Selection { is_chosen: [true, false, false, true] },
      score: score.score_of([], [], given.wish, 6),
    },
    Trial { selection: Selection { is_chosen: [true, true, true, false] }, score: earned },
  ]

  piece = Piece { trials, best: 1, performance: Performance { bowls, log, score: earned } }
  expect summary(given, piece, 6) == """
    trial  bowls  chimes/min  density  harmony  score
        1      2         0.0      0.0      0.0    0.0
        2      3        30.0     75.0     66.7   56.3  best

    Trial 2 is the best, with a score of 56.3 out of 100.
    It chimes 30.0 times a minute, and you asked for 40.

    Float these 3 of your 4 bowls:
      C4      15 cm  C4     3 chimes
      G4      15 cm  G4     2 chimes
      F#4+5  9.5 cm  F#4+5   1 chime

    The intervals that met:
      tritone  1  not wanted
      fifth    2
    """
}
