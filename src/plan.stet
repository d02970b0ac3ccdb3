// The artist's plan: her pool, its pumps, the bowls that she owns, and what she'd like to hear.
// The ranges are far wider than any real installation's. They catch a number in the wrong unit,
// and keep the simulation within the sizes and speeds that its time step can follow.
import json { Json }
import ./bowl_name { Name }
import ./chime_rate { ChimeRate }
import ./harmony { Interval }
import ./json_mistake
import ./pitch { Pitch }

pub data Plan { pool: Pool, bowls: List<Bowl>, wish: Wish }

pub data Pool { diameter_m: PoolMeters, pumps: List<Pump> }

// A pump's place is measured from the pool's center, with x to the listener's right and y away
// from her. A heading of 0 points along x, and one of 90 along y.
pub data Pump { x_m: F64, y_m: F64, heading_degrees: Degrees, speed_cm_s: JetSpeed }

// `ring_seconds` is how long the bowl can be heard after a tap, if she has timed it. The search
// chooses among the bowls that have no `float` mark.
pub data Bowl {
  name: Name,
  diameter_cm: BowlCentimeters,
  pitch: Pitch,
  ring_seconds: RingSeconds?,
  float: Mark? = none,
}

pub type Mark = always | never

// `intervals` are those that she'd like to hear between the two bowls of a collision.
pub data Wish { chimes_per_minute: ChimeRate, intervals: Intervals = harmony.consonances }

pub type PoolMeters = F64 where 0.3 <= it <= 100.0, "must be 0.3 to 100"
pub type Degrees = F64 where -360.0 <= it <= 360.0, "must be -360 to 360"
pub type JetSpeed = F64 where 0.0 <= it <= 100.0, "must be 0 to 100"
pub type BowlCentimeters = F64 where 4.0 <= it <= 100.0, "must be 4 to 100"
pub type RingSeconds = F64 where 0.1 <= it <= 60.0, "must be 0.1 to 60"
pub type Intervals = List<Interval> where it.size > 0, "must name an interval"

pub Plan is Json

pub data BadPlan { message: Text }

// The distance to a place that's exactly on the wall can round to a hair over the radius.
const rounding_meters = 1e-9

pub fn Wish.wants(self, interval: Interval) -> Bool { @intervals.has(interval) }

pub fn Pool.radius(self) -> F64 { @diameter_m / 2.0 }

// In meters, like every length in the simulation.
pub fn Bowl.radius(self) -> F64 { @diameter_cm / 200.0 }

pub spec fn has_distinct_names(bowls: [Bowl]) -> Bool {
  every j in 0..bowls.size {
    every i in 0..j { bowls[i].name != bowls[j].name }
  }
}

pub fn parse(text: Str) -> Plan uses nothing {
  claim if succeeds { has_distinct_names(result.bowls) }

  plan = json.decode_strict<Plan>(text, accepts_non_finite: false) catch e {
    fail BadPlan { message: json_mistake.describe(e, text) }
  }

  for index, pump in plan.pool.pumps {
    if pump.x_m.hypot(pump.y_m) > plan.pool.radius() + rounding_meters {
      fail BadPlan { message: "pool.pumps[{index}]: is outside the pool" }
    }
  }

  // The log tells bowls apart by name, and a bowl that was listed twice could be chosen twice.
  var names = Set<Text>()
  for index, bowl in plan.bowls {
    name = bowl_name.visible_form(bowl.name)
    if names.has(name) {
      fail BadPlan { message: "bowls[{index}]: \"{name}\" is listed twice" }
    }

    names.add(name)
  }

  plan
}
