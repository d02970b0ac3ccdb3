// Scores a trial by how often its bowls chimed, and which pitches met.
import ./contacts { Contact }
import ./harmony
import ./plan { Bowl, ChimeRate, Wish }
import ./timing { Seconds }

// Shares are whole numbers of millionths, so that trials compare exactly.
pub const whole = 1_000_000
pub type Share = Int where 0 <= it <= whole

pub data Score { chimes: Size, density: Share, harmony: Share, total: Share }
  where (total == 0) == (chimes == 0)

// Whether `share` is `part` over `all`, rounded up to a whole number.
spec fn is_rounded_up(share: Int, part: Int, all: Int) -> Bool {
  (share - 1) * all < part <= share * all
}

pub fn score_of(log: [Contact], bowls: [Bowl], wish: Wish, seconds: Seconds) -> Score {
  claim result.chimes == log.size

  // Density is the rate that was heard over the wanted one, or the inverse if that's smaller.
  claim if 60 * log.size <= wish.chimes_per_minute * seconds {
    is_rounded_up(result.density, whole * 60 * log.size, wish.chimes_per_minute * seconds)
  } else {
    is_rounded_up(result.density, whole * wish.chimes_per_minute * seconds, 60 * log.size)
  }

  // The total is density × (¼ + ¾ × harmony).
  claim is_rounded_up(result.total, result.density * (whole + 3 * result.harmony), 4 * whole)

  // Silence never beats a trial that chimes, however few of its intervals are wanted.
  claim (result.total == 0) == log.is_empty()

  // Density counts in full, and harmony decides three quarters of what that leaves. The divisions
  // round up, so that a trial that chimes never comes down to zero.
  density = density_fit(log.size, wish.chimes_per_minute, seconds)
  harmony_share = harmony_fit(log, bowls, wish)
  total = (density * (whole + 3 * harmony_share)).ceil_div(4 * whole)
  Score { chimes: log.size, density, harmony: harmony_share, total }
}

// Half as many chimes as she wants is as bad as twice as many.
fn density_fit(chimes: Size, per_minute: ChimeRate, seconds: Seconds) -> Share {
  heard = chimes * 60
  wanted = per_minute * seconds
  (whole * min(heard, wanted)).ceil_div(max(heard, wanted))
}

// The average fit of the two pitches in each collision.
fn harmony_fit(log: [Contact], bowls: [Bowl], wish: Wish) -> Share {
  if log.is_empty() { return 0 }
  percents = log.sum(contact => {
    harmony.fit(bowls[contact.pair.first].pitch, bowls[contact.pair.second].pitch, wish.intervals)
  })

  percents * (whole / 100) / log.size
}
