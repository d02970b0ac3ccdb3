// Turns a log of collisions into stereo sound.
import math { pi }
import ./contacts { Contact }
import ./plan { Bowl }
import ./timing { Playback, Seconds, sample_rate }
import ./voice { Voice }

pub data Frame { left: F64, right: F64 }

// One bowl's part in a collision.
data Strike { bowl: Size, sample: Int, speed_um_s: Int, x_mm: Int }

// `length` is in samples. It takes in the whole drift, and unless it's a loop, the last rings'
// fading after that. In a loop they carry on from the start, and have all faded within `laps` times
// round.
pub type Mix {
  voices: List<Voice>,
  strikes: List<Strike>,
  pool_radius: F64,
  longest_ring: Int,
  laps: Int,
  pub readonly length: Int,
}

// Whether the strike is on that bowl, and is when, where and as hard as the collision was.
spec fn is_part_in(strike: Strike, bowl: Size, contact: Contact) -> Bool {
  strike.bowl == bowl
    and strike.sample == contact.sample
    and strike.speed_um_s == contact.speed_um_s
    and strike.x_mm == contact.x_mm
}

// Whether each collision strikes its own two bowls, and nothing else is struck.
spec fn strikes_match(strikes: [Strike], log: [Contact]) -> Bool {
  strikes.size == 2 * log.size and every at, contact in log {
    is_part_in(strikes[2 * at], contact.pair.first, contact)
      and is_part_in(strikes[2 * at + 1], contact.pair.second, contact)
  }
}

fn strikes_of(log: [Contact]) -> List<Strike> {
  claim strikes_match(result, log)

  var strikes = List<Strike>()
  for contact in log {
    Contact { sample, pair, speed_um_s, x_mm, .. } = contact
    strikes.push(Strike { bowl: pair.first, sample, speed_um_s, x_mm })
    strikes.push(Strike { bowl: pair.second, sample, speed_um_s, x_mm })
  }

  strikes
}

pub fn Mix.new(
  bowls: [Bowl],
  log: [Contact],
  pool_radius: F64,
  seconds: Seconds,
  playback: Playback,
) -> Mix uses nothing {
  require every at in 1..log.size { log[at - 1].sample <= log[at].sample }

  claim strikes_match(result.strikes, log)
  claim identical(result.voices, bowls.map(bowl => Voice.of(bowl)))
  claim identical(result.pool_radius, pool_radius)

  // A loop is exactly as long as she asked for. The 48,000 is README.md's promise, and is written
  // out on purpose, so that the proof fails if there's a slip in `sample_rate`.
  claim if playback is :looped { result.length == seconds * 48_000 }

  // The recording doesn't end before the drift or any ring does, and only a loop goes round again.
  claim seconds * sample_rate <= result.length
  claim if playback is :once { result.laps == 1 }
  claim every strike in result.strikes {
    strike.sample + result.voices[strike.bowl].length() <= result.laps * result.length
  }

  voices = bowls.map(bowl => Voice.of(bowl))
  strikes = strikes_of(log)
  var faded = seconds * sample_rate, longest_ring = 0
  for done, strike in strikes {
    invariant every each in strikes[..done] { each.sample + voices[each.bowl].length() <= faded }

    ring = voices[strike.bowl].length()
    faded = max(faded, strike.sample + ring)
    longest_ring = max(longest_ring, ring)
  }

  length = match playback {
    :once => faded
    :looped => seconds * sample_rate
  }

  laps = faded.ceil_div(length)
  Mix { voices, strikes, pool_radius, longest_ring, laps, length }
}

// Renders the samples from `start` up to `end`. Stretches don't depend on each other.
pub fn Mix.render(self, start: Int, end: Int) -> List<Frame> {
  claim result.size == end - start

  var frames = List.filled(end - start, Frame { left: 0.0, right: 0.0 })
  for lap in 0..@laps { @add_rings(start + lap * @length, edit frames) }
  frames
}

// Adds what's ringing to `frames`, the first of which is `start` samples after the take began.
fn Mix.add_rings(self, start: Int, edit frames: [Frame]) {
  end = start + frames.size
  var ring = List<F64>()
  first = @strikes.partition_point(strike => strike.sample + @longest_ring <= start)
  for strike in @strikes[first..] {
    if strike.sample >= end { break }
    voice = @voices[strike.bowl]
    from = max(start, strike.sample)
    to = min(end, strike.sample + voice.length())
    if from >= to { continue }

    ring.clear()
    ring.grow_by(to - from, 0.0)
    voice.ring(F64(strike.speed_um_s) / 1e6, from - strike.sample, edit ring)

    gain = pan(F64(strike.x_mm) / 1e3 / @pool_radius)
    for at, edit frame in frames[from - start..to - start] {
      frame.left += gain.left * ring[at]
      frame.right += gain.right * ring[at]
    }
  }
}

// Places a sound, from -1 at the pool's left edge to 1 at its right, with the same power anywhere.
// Even at an edge, a little reaches the far ear.
fn pan(side: F64) -> Frame {
  angle = (1.0 + 0.85 * side) * pi / 4.0
  Frame { left: angle.cos(), right: angle.sin() }
}
