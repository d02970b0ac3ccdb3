// The sound of one bowl, as a few pure tones that each die away exponentially.
import math { tau }
import random
import ./plan { Bowl }
import ./timing { sample_rate }

// The ways that a bowl's rim flexes, by the number of waves around it. As in a bell, their
// frequencies aren't whole multiples of the lowest. `level` is for the hardest knock.
table Mode    | ratio: F64 | level: F64 {
  two_waves   | 1.0        | 1.0
  three_waves | 2.62       | 0.7
  four_waves  | 4.83       | 0.5
  five_waves  | 7.51       | 0.35
  six_waves   | 10.6       | 0.25
}

// No bowl is quite round, so each mode has a quieter twin that's a little sharp, and beats with it.
const twin_level = 0.3

// Higher tones can't be heard, and those past half of the sample rate would come out as false ones.
const highest_hertz = 20_000.0

// A tone is followed until it has fallen by this much, which is all the range that 16 bits have.
const followed_decibels = 96.0

// A knock at this speed, in meters a second, is halfway from dull to bright.
const middling_speed = 0.02

// `turn` is in radians a sample, and `decay` is the share of its level that it loses in a sample,
// as a natural logarithm. `length` is how many samples it lasts.
pub data Tone { mode: Int, level: F64, turn: F64, decay: F64, length: Int }

pub data Voice { tones: List<Tone> }

// The time in which the fundamental falls by 60 dB. High bowls are the quickest to fade.
fn ring_seconds(bowl: Bowl) -> F64 {
  bowl.ring_seconds else (4.0 * (440.0 / bowl.pitch.hertz()).pow(0.6))
}

pub fn Voice.of(bowl: Bowl) -> Voice {
  // Each bowl has its own quirks, and keeps them whatever the selection and the seed.
  var quirks = random.stream(bowl.pitch.cents, (bowl.diameter_cm * 100.0).to_int_clamped())
  var tones = List<Tone>()
  for at, mode in Mode.all {
    ratio = if at == 0 { mode.ratio } else { mode.ratio * (0.985 + 0.03 * quirks.float()) }
    hertz = bowl.pitch.hertz() * ratio
    twin_hertz = hertz * (1.001 + 0.003 * quirks.float())
    if twin_hertz > highest_hertz { break }

    seconds = ring_seconds(bowl) / ratio.pow(0.8)
    tones.push(Tone.new(at, mode.level, hertz, seconds))
    tones.push(Tone.new(at, mode.level * twin_level, twin_hertz, seconds))
  }

  Voice { tones }
}

// The tone falls by 60 dB in `seconds`.
fn Tone.new(mode: Int, level: F64, hertz: F64, seconds: F64) -> Tone {
  samples = seconds * F64(sample_rate)
  length =
    (samples * followed_decibels / 60.0).ceil().to_int() else panic("a ring's time has a range")
  Tone {
    mode,
    level,
    turn: tau * hertz / F64(sample_rate),
    decay: F64(1000).ln() / samples,
    length,
  }
}

// How many samples a ring lasts. The fundamental is the last to fade.
pub fn Voice.length(self) -> Int { @tones[0].length }

// A harder knock is louder, and also brighter.
fn Tone.level_at(self, speed: F64) -> F64 {
  brightness = speed / (speed + middling_speed)
  @level * speed.pow(0.7) * brightness.pow(F64(@mode) / 2.0)
}

// The tone's value at an age in samples. It starts one sample into its swing, so that the sample of
// the knock is the first that isn't silent.
fn Tone.value_at(self, age: Int) -> F64 {
  (-@decay * F64(age)).exp() * (@turn * F64(age + 1)).sin()
}

// Adds the ring from a knock at `speed` to `out`, whose first sample is `age` samples after the
// knock.
pub fn Voice.ring(self, speed: F64, age: Size, edit out: [F64]) {
  for tone in @tones {
    if age >= tone.length { continue }

    // Each value of a fading sine follows from the two before it, with no call of sin or exp.
    keep = (-tone.decay).exp()
    pull = 2.0 * keep * tone.turn.cos()
    damp = keep * keep
    level = tone.level_at(speed)
    var value = level * tone.value_at(age), previous = level * tone.value_at(age - 1)
    for edit sample in out[..min(out.size, tone.length - age)] {
      sample += value
      previous = replace(edit value, pull * value - damp * previous)
    }
  }
}
