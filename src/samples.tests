// Plans and bowls that several modules' tests share.
import math { tau }
import ./contacts { Contact, Pair }
import ./pitch { Pitch }
import ./plan { Bowl, BowlCentimeters, Mark, Plan }

pub const small_plan = """
  \{
    "pool": \{
      "diameter_m": 1.0,
      "pumps": [\{"x_m": 0, "y_m": -0.35, "heading_degrees": 10, "speed_cm_s": 30}]
    },
    "wish": \{"chimes_per_minute": 40},
    "bowls": [
      \{"name": "rice", "diameter_cm": 14, "pitch": "E5", "ring_seconds": 0.3},
      \{"name": "soup", "diameter_cm": 18, "pitch": "C5", "ring_seconds": 0.3},
      \{"name": "salad", "diameter_cm": 24, "pitch": "G4", "ring_seconds": 0.4},
      \{"name": "tea", "diameter_cm": 12, "pitch": "A#5", "ring_seconds": 0.2}
    ]
  }
  """

pub fn bowl(pitch: Str, diameter_cm: BowlCentimeters = 15.0) -> Bowl {
  Bowl {
    name: pitch,
    diameter_cm,
    pitch: Pitch.read(pitch) else panic("that's a pitch"),
    ring_seconds: 0.2,
  }
}

pub fn marked(given: Bowl, float: Mark?) -> Bowl { Bowl { ..given, float } }

pub fn contact(first: Size, second: Size, sample: Int = 0) -> Contact {
  Contact { sample, pair: Pair { first, second }, speed_um_s: 50_000, x_mm: 0, y_mm: 0 }
}

// The small plan's pool and wish, with other bowls.
pub fn plan_with(bowls: [Bowl]) -> Plan { Plan { ..plan.parse(small_plan), bowls } }

// Two octaves of semitones, which cover a third of the small plan's pool.
pub fn chromatic_bowls() -> List<Bowl> {
  List.filled_by(24, i => bowl("{Pitch { cents: 6000 + 100 * i }}", 12.0))
}

// Measures how strong one frequency is in a stretch of sound. A steady sine gives its amplitude.
pub fn strength(sound: [F64], hertz: F64) -> F64 {
  var along = 0.0, across = 0.0
  for at, value in sound {
    window = 1.0 - (tau * F64(at) / F64(sound.size)).cos()
    angle = tau * hertz * F64(at) / 48_000.0
    along += value * window * angle.cos()
    across += value * window * angle.sin()
  }

  2.0 * along.hypot(across) / F64(sound.size)
}

// Reads the left channel of a WAV file if `channel` is 0, and the right if it's 1.
pub fn channel_of(wav: [u8], channel: Int) -> List<F64> {
  List.filled_by((wav.size - 44) / 4, frame => {
    F64(i16.wrap(wav.le16(44 + 4 * frame + 2 * channel) else panic("that's inside the file")))
  })
}
