// How many chimes a minute the artist wishes for. It's an exact number of tenths, and the rest of
// the code uses it through `chimes_in` and `shortest_text`.
import json

pub type ChimeRate = Tenths where 1 <= it <= 100_000

// A number of chimes that needn't be whole, as an exact fraction.
pub data Fraction { numerator: Int, denominator: Int }

pub fn Fraction.to_float(self) -> F64 { F64(@numerator) / F64(@denominator) }

// How many chimes this rate gives in that time.
pub fn ChimeRate.chimes_in(self, seconds: Int) -> Fraction {
  Fraction { numerator: @units * seconds, denominator: tenths_in_one * seconds_in_minute }
}

// Gives 45 for 45.0 or 4.5e1.
pub fn ChimeRate.shortest_text(self) -> Text { @text().without_trailing_zeros() }

const tenths_in_one = 10
const seconds_in_minute = 60

// This is a type of its own so that a number that's too fine, like 2.55, and one that's out of
// range, like 0.9, are refused in different words. It's only pub so that tests can write a rate.
pub type Tenths = Decimal(1)

// Left to itself, a Decimal would also be read from a string, and its refusal wouldn't say
// "tenths".
pub Tenths is StandIn {
  rejection = "must be a whole number of tenths, from 1 to 100000"

  fn stand_in(self) -> json.RawJson {
    json.RawJson.read_json(@text()) else panic("that's a number")
  }

  fn from_stand_in(take written: json.RawJson) -> Tenths? {
    // `read` only takes a short exponent, and JSON allows any.
    Tenths.read(json.normalize(written.text()) catch _ { return none })
  }
}
