// The artist's plan: her pool, its pumps, the bowls that she owns, and what she'd like to hear.
// The ranges are far wider than any real installation's. They catch a number in the wrong unit,
// and keep the simulation within the sizes and speeds that its time step can follow.
import json { Json }
import scan
import unicode
import ./harmony { Interval }
import ./pitch { Pitch }

pub data Plan { pool: Pool, bowls: List<Bowl>, wish: Wish }

pub data Pool { diameter_m: PoolMeters, pumps: List<Pump> }

// A pump's place is measured from the pool's center, with x to the listener's right and y away
// from her. A heading of 0 points along x, and one of 90 along y.
pub data Pump { x_m: F64, y_m: F64, heading_degrees: Degrees, speed_cm_s: JetSpeed }

// `ring_seconds` is how long the bowl can be heard after a tap, if she has timed it. The search
// chooses among the bowls that have no `float` mark.
pub data Bowl {
  name: Name,
  diameter_cm: BowlCentimeters,
  pitch: Pitch,
  ring_seconds: RingSeconds?,
  float: Mark? = none,
}

pub type Mark = always | never

// `intervals` are those that she'd like to hear between the two bowls of a collision.
pub data Wish { chimes_per_minute: ChimeRate, intervals: Intervals = harmony.consonances }

pub type PoolMeters = F64 where 0.3 <= it <= 100.0, "must be 0.3 to 100"
pub type Degrees = F64 where -360.0 <= it <= 360.0, "must be -360 to 360"
pub type JetSpeed = F64 where 0.0 <= it <= 100.0, "must be 0 to 100"
pub type BowlCentimeters = F64 where 4.0 <= it <= 100.0, "must be 4 to 100"
pub type RingSeconds = F64 where 0.1 <= it <= 60.0, "must be 0.1 to 60"
pub type ChimeRate = Tenths where 1 <= it <= 100_000
pub type Intervals = List<Interval> where it.size > 0, "must name an interval"
pub type Name = Text where is_name(it), "must be one line of text"

pub type Tenths = Decimal(1)

// Left to itself, a Decimal would also be read from a string, and its refusal wouldn't say
// "tenths".
pub Tenths is StandIn {
  rejection = "must be a whole number of tenths, from 1 to 100000"

  fn stand_in(self) -> json.RawJson {
    json.RawJson.read_json(@text()) else panic("that's a number")
  }

  fn from_stand_in(take written: json.RawJson) -> Tenths? {
    // `read` only takes a short exponent, and JSON allows any.
    Tenths.read(json.normalize(written.text()) catch _ { return none })
  }
}

pub Plan is Json

pub data BadPlan { message: Text }

// The distance to a place that's exactly on the wall can round to a hair over the radius.
const rounding_meters = 1e-9

// What the JSON reader says of an unknown field.
const not_allowed = "isn't allowed here"

fn is_name(text: Str) -> Bool {
  not text.is_blank() and text.char_list().all(c => c >= ' ' and not c.is_unsafe_to_print())
}

// Leaves out what a reader can't see: hidden characters, which spaces were typed and how many, and
// whether an accent is a character of its own.
fn as_read(name: Str) -> Text {
  var visible = ""
  for c in name.chars {
    if not unicode.is_default_ignorable(c) { visible.push_char(c) }
  }

  unicode.words(unicode.nfc(visible)).join(" ")
}

pub fn Pool.radius(self) -> F64 { @diameter_m / 2.0 }

// In meters, like every length in the simulation.
pub fn Bowl.radius(self) -> F64 { @diameter_cm / 200.0 }

pub spec fn has_distinct_names(bowls: [Bowl]) -> Bool {
  every j in 0..bowls.size {
    every i in 0..j { bowls[i].name != bowls[j].name }
  }
}

// Gives the line, the field's place and what's wrong with it.
fn describe_mistake(e: json.Error, text: Str) -> Text {
  field = if e.path.is_empty() { "" } else { "{e.path}: " }
  reason = "{e.reason}"

  // Only its reason tells an unknown field from other mistakes, and it has the name's own line, as
  // in "line 8: pich isn't allowed here. Did you mean pitch?". The offset is that of the value.
  if reason.cut_text(not_allowed) is (start, some(hint)) {
    return "{start.cut(':').0}: {field}{not_allowed}{hint}"
  }

  line = if e.offset is some(at) { "line {scan.position(text, at).line}: " } else { "" }
  "{line}{field}{reason}"
}

pub fn parse(text: Str) -> Plan uses nothing {
  claim if succeeds { has_distinct_names(result.bowls) }

  plan = json.decode_strict<Plan>(text, accepts_non_finite: false) catch e {
    fail BadPlan { message: describe_mistake(e, text) }
  }

  for index, pump in plan.pool.pumps {
    if pump.x_m.hypot(pump.y_m) > plan.pool.radius() + rounding_meters {
      fail BadPlan { message: "pool.pumps[{index}]: is outside the pool" }
    }
  }

  // The log tells bowls apart by name, and a bowl that was listed twice could be chosen twice.
  var names = Set<Text>()
  for index, bowl in plan.bowls {
    name = as_read(bowl.name)
    if names.has(name) {
      fail BadPlan { message: "bowls[{index}]: \"{name}\" is listed twice" }
    }

    names.add(name)
  }

  plan
}
