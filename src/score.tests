import ./contacts { Contact }
import ./plan { Bowl }
import ./samples { bowl, contact }

fn score_of_log(log: [Contact], bowls: [Bowl], wish: Wish, seconds: Seconds) -> Score {
  score_of([Take.of(log, 1, bowls, wish, seconds)], wish, seconds)
}

// Scores half a minute, in which she wants 10 chimes.
fn score_with(fifths: Size, tritones: Size) -> Score {
  log = List.filled(fifths, contact(0, 1)) + List.filled(tritones, contact(0, 2))
  score_of_log(log, [bowl("C4"), bowl("G4"), bowl("F#4")], Wish { chimes_per_minute: 20 }, 30)
}

test "the wanted rate of wanted intervals is a perfect score" {
  expect score_with(10, 0) == Score { chimes: 10, density: whole, harmony: whole, total: whole }
}

test "too few chimes and too many cost the same" {
  expect score_with(each(5, 20), 0).total == 500_000
}

test "a wish in tenths isn't rounded" {
  log = List.filled(5, contact(0, 1))
  (chimes_per_minute, density): (ChimeRate, Share) =
    each((2.5, whole), (2.4, 960_000), (2.6, 961_539))
  expect score_of_log(log, [bowl("C4"), bowl("G4")], Wish { chimes_per_minute }, 120).density
    == density
}

test "unwanted intervals cost up to three quarters of the score" {
  expect score_with(6, 4) == Score { chimes: 10, density: whole, harmony: 600_000, total: 700_000 }
  expect score_with(0, 10).total == 250_000
}

test "a wanted interval that's out of tune counts in part" {
  bowls = [bowl("C4"), bowl("G4"), bowl("G4-35")]
  score = score_of_log([contact(0, 1), contact(0, 2)], bowls, Wish { chimes_per_minute: 2 }, 60)
  expect score == Score { chimes: 2, density: whole, harmony: 750_000, total: 812_500 }
}

test "the wish decides which intervals are wanted" {
  wish = Wish { chimes_per_minute: 1, intervals: [:tritone] }
  expect score_of_log([contact(0, 1)], [bowl("C4"), bowl("F#4")], wish, 60).total == whole
}

test "takes score as one drift would with all their chimes and seconds" (
  met: [List<Bool>; 3],
  wish: Wish,
) {
  bowls = [bowl("C4"), bowl("G4-35"), bowl("F#4")]
  logs = met.map(chimes => chimes.map(is_last => contact(0, if is_last { 2 } else { 1 })))
  expect score_of(logs.map(log => Take.of(log, 1, bowls, wish, 7200)), wish, 7200)
    == score_of_log(logs.flat_map(log => log), bowls, wish, 21_600)
}

test "the most takes of the longest drift can be scored against the busiest wish" {
  busy = Take { seed: 1, chimes: 36_000_000, fit_percents: 3_600_000_000, longest_wait: 480 }
  expect score_of(List.filled(100, busy), Wish { chimes_per_minute: 100_000 }, 21_600).total
    == whole
}

expect score_with(0, 0).total == 0
