// A take is one drift of a selection. Keeping every take's log could take gigabytes, so this is
// what's kept in its place.
import ./contacts { Contact }
import ./meeting { Meeting }
import ./plan { Bowl, Wish }
import ./timing { Seconds, sample_rate }

// `fit_percents` adds up how well each chime's two pitches suit the wish. `longest_wait` is in
// samples.
pub data Take { seed: Int, chimes: Size, fit_percents: Int, longest_wait: Int }

pub fn Take.of(log: [Contact], seed: Int, bowls: [Bowl], wish: Wish, seconds: Seconds) -> Take {
  claim result.seed == seed and result.chimes == log.size
  claim result.longest_wait == longest_wait(log, seconds)

  fit_percents = log.sum(contact => Meeting.of(contact, bowls).fit(wish))
  Take { seed, chimes: log.size, fit_percents, longest_wait: longest_wait(log, seconds) }
}

// The longest stretch with no collision, which may be before the first or after the last.
fn longest_wait(log: [Contact], seconds: Seconds) -> Int {
  // No wait is longer, and one is as long.
  claim every at in 0..=log.size { wait_before(log, at, seconds) <= result }
  claim any at in 0..=log.size { wait_before(log, at, seconds) == result }

  var longest = 0, previous = 0
  for done, contact in log {
    invariant previous == if done == 0 { 0 } else { log[done - 1].sample }
    invariant every at in 0..done { wait_before(log, at, seconds) <= longest }
    invariant (longest == 0 and previous <= 0)
      or any at in 0..done { wait_before(log, at, seconds) == longest }

    longest = max(longest, contact.sample - previous)
    previous = contact.sample
  }

  max(longest, seconds * sample_rate - previous)
}

// The wait that ends at a collision, or at the take's end if `at` is past the last. The 48,000
// is written out on purpose, so that the proof fails if there's a slip in `sample_rate`.
spec fn wait_before(log: [Contact], at: Int, seconds: Int) -> Int {
  start = if 0 < at <= log.size { log[at - 1].sample } else { 0 }
  end = if 0 <= at < log.size { log[at].sample } else { seconds * 48_000 }
  end - start
}

// The longest stretch with no collision while the take repeats. The time after its last collision
// and the time before its first make one wait, which is no shorter than either.
pub fn longest_loop_wait(log: [Contact], seconds: Seconds) -> Int {
  require not log.is_empty()
  require 0 <= log[0].sample and log[log.size - 1].sample <= seconds * sample_rate

  // No wait is longer, and one is as long.
  claim every at in 0..log.size { loop_wait_after(log, at, seconds) <= result }
  claim any at in 0..log.size { loop_wait_after(log, at, seconds) == result }

  across_the_end = seconds * sample_rate - log[log.size - 1].sample + log[0].sample
  max(longest_wait(log, seconds), across_the_end)
}

// The wait that starts at a collision. After the last one comes the first of the next repeat. As in
// `wait_before`, the 48,000 is written out so that the claims don't depend on `sample_rate`.
spec fn loop_wait_after(log: [Contact], at: Int, seconds: Int) -> Int {
  if not (0 <= at < log.size) { return 0 }
  next = if at + 1 < log.size { log[at + 1].sample } else { seconds * 48_000 + log[0].sample }
  next - log[at].sample
}

// Of the takes that chime, finds the one whose number of chimes is nearest the average of them all.
// The earliest wins a tie.
pub fn most_typical(takes: [Take]) -> Size? {
  claim (result is none) == every each in takes { each.chimes == 0 }
  claim if result is some(at) { is_most_typical(takes, at) }

  // Multiplying through by the number of takes keeps the average whole, so that ties are exact.
  total = takes.sum(each => each.chimes)
  nearest =
    try takes.find_min_by(each => (each.chimes == 0, (each.chimes * takes.size - total).abs()))
  if takes[nearest].chimes == 0 { none } else { nearest }
}

pub spec fn is_most_typical(takes: [Take], chosen: Int) -> Bool {
  0 <= chosen < takes.size and takes[chosen].chimes > 0 and every at, other in takes {
    if other.chimes > 0 {
      off_average(takes, chosen) < off_average(takes, at)
        or (off_average(takes, chosen) == off_average(takes, at) and chosen <= at)
    }
  }
}

// How far a take's chimes are from the average, times the number of takes.
spec fn off_average(takes: [Take], at: Int) -> Int {
  scaled = takes[at].chimes * takes.size
  total = takes.sum(each => each.chimes)
  max(scaled - total, total - scaled)
}
