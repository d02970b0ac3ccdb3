// Judges the interval between two pitches against those that the artist wants to hear.
import json { Json }
import ./pitch { Pitch }

pub table Interval | semitones: Int {
  unison           | 0
  minor_second     | 1
  major_second     | 2
  minor_third      | 3
  major_third      | 4
  fourth           | 5
  tritone          | 6
  fifth            | 7
  minor_sixth      | 8
  major_sixth      | 9
  minor_seventh    | 10
  major_seventh    | 11
  octave           | 12
}

pub Interval is Json

pub const consonances: List<Interval> = [
  :minor_third,
  :major_third,
  :fourth,
  :fifth,
  :minor_sixth,
  :major_sixth,
  :octave,
]

pub type Percent = Int where 0 <= it <= 100

// An interval is in tune within this many cents, which takes in the pure thirds and sixths. From
// there its fit falls off, to nothing at a quarter tone.
const in_tune_cents = 20
const quarter_tone_cents = 50

// Returns the nearest interval, and how many cents the pitches are from it. One that's wider than
// an octave counts as what's left after whole octaves, so a tenth is a third.
pub fn nearest_interval(a: Pitch, b: Pitch) -> (Interval, Int) {
  cents = (a.cents - b.cents).abs()
  semitones = (cents + quarter_tone_cents) / 100
  reduced = if semitones == 0 { 0 } else { (semitones - 1) % 12 + 1 }
  interval = Interval.all.first_where(each => each.semitones == reduced)
    else panic("every step up to the octave has a name")
  (interval, (cents - semitones * 100).abs())
}

// How well two pitches that meet suit the wish.
pub fn fit(a: Pitch, b: Pitch, wanted: [Interval]) -> Percent {
  (interval, cents_off) = nearest_interval(a, b)
  if not wanted.has(interval) { return 0 }
  if cents_off <= in_tune_cents { return 100 }
  100 * (quarter_tone_cents - cents_off) / (quarter_tone_cents - in_tune_cents)
}
