// Scores a trial by how often its bowls chimed, and which pitches met.
import ./chime_rate { ChimeRate, Fraction }
import ./plan { Wish }
import ./takes { Take }
import ./timing { Seconds }

// Shares are whole numbers of millionths, so that trials compare exactly.
pub const whole = 1_000_000
pub type Share = Int where 0 <= it <= whole

pub data Score { chimes: Size, density: Share, harmony: Share, total: Share }
  where (total == 0) == (chimes == 0)

// Whether `share` is `part` over `all`, rounded up to a whole number.
spec fn is_rounded_up(share: Int, part: Int, all: Int) -> Bool {
  (share - 1) * all < part <= share * all
}

// Scores the takes, which each last `seconds`, as if they were one long drift.
pub fn score_of(takes: [Take], wish: Wish, seconds: Seconds) -> Score {
  require not takes.is_empty()

  claim result.chimes == takes.sum(each => each.chimes)

  // Density is the rate that was heard over the wanted one, or the inverse if that's smaller. The
  // wish's units are tenths of a chime a minute, which are chimes in 600 s. That's worked out
  // here on purpose, so that the claim checks `chimes_in` too.
  spec all_wanted = wish.chimes_per_minute.units * seconds * takes.size
  claim if 600 * result.chimes <= all_wanted {
    is_rounded_up(result.density, whole * 600 * result.chimes, all_wanted)
  } else {
    is_rounded_up(result.density, whole * all_wanted, 600 * result.chimes)
  }

  // The total is density × (¼ + ¾ × harmony).
  claim is_rounded_up(result.total, result.density * (whole + 3 * result.harmony), 4 * whole)

  // Silence never beats a trial that chimes, however few of its intervals are wanted.
  claim (result.total == 0) == every each in takes { each.chimes == 0 }

  // Density counts in full, and harmony decides three quarters of what that leaves. The divisions
  // round up, so that a trial that chimes never comes down to zero.
  chimes = takes.sum(each => each.chimes)
  density = density_fit(chimes, wish.chimes_per_minute, seconds * takes.size)
  harmony = harmony_fit(chimes, takes.sum(each => each.fit_percents))
  total = (density * (whole + 3 * harmony)).ceil_div(4 * whole)
  Score { chimes, density, harmony, total }
}

// Half as many chimes as she wants is as bad as twice as many.
fn density_fit(chimes: Size, per_minute: ChimeRate, seconds: Int) -> Share {
  // Both are multiplied by the denominator, so that the wish needs no rounding.
  Fraction { numerator: wanted, denominator } = per_minute.chimes_in(seconds)
  heard = chimes * denominator
  (whole * min(heard, wanted)).ceil_div(max(heard, wanted))
}

// The average fit of the two pitches in each collision.
fn harmony_fit(chimes: Size, fit_percents: Int) -> Share {
  if chimes == 0 { return 0 }
  fit_percents * (whole / 100) / chimes
}
