// Works out the sound and the score from a saved log, the slow and obvious way. It has its own
// numbers and formulas on purpose, so that a slip in the program's can't change both.
import csv
import json
import math { pi }
import server/scenarios { write_file }
import ../plan { Bowl, Plan }
import ../samples { channel_of, chromatic_bowls, plan_with }
import ../voice { Voice }

// Writes busy.json, whose bowls chime all over the pool and often at once.
pub fn write_busy_plan(pool_width: plan.PoolMeters) -> Plan {
  var given = plan_with(chromatic_bowls())
  given.pool.diameter_m = pool_width
  given.wish.chimes_per_minute = 200
  write_file("busy.json", json.encode(given))
  given
}

// A row of the saved log. Its speed is in meters a second, and its place in meters.
pub data Logged { sample: Size, bowls: List<Bowl>, speed: F64, x: F64, y: F64 }

pub fn number_in(text: Str) -> F64 { text.to_float() else panic("that's a number") }

pub fn read_log(log: Str, given: Plan) -> List<Logged> {
  csv.rows(log, ',')[1..].map(row => Logged {
    sample: Size(row[0].to_int() else panic("a sample is a number")),
    bowls: given.bowls.filter(bowl => bowl.name == row[2] or bowl.name == row[4]),
    speed: number_in(row[7]) / 1000.0,
    x: number_in(row[8]),
    y: number_in(row[9]),
  })
}

// Plays the log the plain way, a whole ring at a time, and returns the left and right channels.
pub fn play(log: [Logged], pool_width: F64, seconds: Int) -> List<List<F64>> {
  var left = List.filled(seconds * 48_000, 0.0), right = List.filled(seconds * 48_000, 0.0)
  for chime in log {
    // From wall to wall, a chime goes 85% of the way from one speaker to the other.
    angle = pi / 2.0 * (0.5 + 0.85 * chime.x / pool_width)
    (to_left, to_right) = (angle.cos(), angle.sin())
    for bowl in chime.bowls {
      voice = Voice.of(bowl)
      var ring = List.filled(voice.length(), 0.0)
      voice.ring(chime.speed, 0, edit ring)
      left.grow_to(max(left.size, chime.sample + ring.size), 0.0)
      right.grow_to(left.size, 0.0)
      for age, value in ring {
        left[chime.sample + age] += to_left * value
        right[chime.sample + age] += to_right * value
      }
    }
  }

  [left, right]
}

// Checks that the file has just these two channels, with the loudest sample 1 dB under full scale.
pub fn expect_sound(wav: [u8], played: [List<F64>]) {
  peak = played.flat_map(channel => channel.map(value => value.abs())).max() else 0.0
  for channel, expected in played {
    sound = channel_of(wav, channel)
    expect sound.size == expected.size
    for at, value in sound { expect value.is_near(expected[at] * 29_204.0 / peak, 0.501) }
  }
}

// The score out of 100, as README.md words it, for bowls that are in tune and the usual intervals.
pub fn earned_by(log: [Logged], wanted_chimes: F64) -> F64 {
  rate = F64(log.size) / wanted_chimes
  consonant = log.count(chime => {
    semitones = (chime.bowls[0].pitch.cents - chime.bowls[1].pitch.cents).abs() / 100
    semitones > 0 and [3, 4, 5, 7, 8, 9, 0].has(semitones % 12)
  })

  100.0 * min(rate, 1.0 / rate) * (0.25 + 0.75 * F64(consonant) / F64(log.size))
}
