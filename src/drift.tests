import ./plan { Pool, Pump }
import ./samples { bowl }

fn pool(speed_cm_s: F64) -> Current {
  pump = Pump { x_m: 0.0, y_m: -0.35, heading_degrees: 10.0, speed_cm_s }
  Current.new(Pool { diameter_m: 1.0, pumps: [pump] })
}

// These cover nearly half of the pool.
fn crowd() -> List<Bowl> { List.filled_by(12, i => bowl("A4", 8.0 + 2.0 * F64(i))) }

fn floater(radius: F64, x: F64, y: F64, speed: F64 = 0.0) -> Floater {
  velocity = Vec2 { x: speed, y: 0.0 }
  Floater { radius, position: Vec2 { x, y }, velocity, slip: velocity }
}

fn in_still_water(floaters: [Floater]) -> Drift {
  Drift { ..Drift.new(pool(0.0), floaters.map(_ => bowl("A4")), 1), floaters }
}

test "a collision is found where, when and as hard as it happens" {
  var drift = in_still_water([floater(0.1, -0.205, 0.05, speed: 0.2), floater(0.1, 0.0, 0.05)])
  var log = List<Contact>()
  for step in 0..100 { log.extend(drift.advance(step * step_samples)) }

  // The gap of 5 mm closes in 25 ms, and drag takes a little of the speed.
  expect log.size == 1
  expect 1200 <= log[0].sample <= 1220
  expect 195_000 <= log[0].speed_um_s <= 200_000
  expect (log[0].x_mm, log[0].y_mm) == (-100, 50)
}

test "a glancing collision of unlike bowls is where their rims meet, at their closing speed" {
  // The rims meet as the large bowl passes the center, with the small one at (0.18, 0.24) from it.
  large = floater(0.2, -0.0005, 0.0, speed: 0.1)
  small = floater(0.1, 0.18, 0.24)
  var drift = in_still_water(each([large, small], [small, large]))
  log = drift.advance(0)
  expect log.size == 1 and (log[0].x_mm, log[0].y_mm) == (120, 160)
  expect 59_000 <= log[0].speed_um_s <= 60_000
}

test "a collision keeps momentum and loses energy" {
  var large = floater(0.2, 0.0, 0.0, speed: 0.1), small = floater(0.1, 0.25, 0.1)
  expect collide(edit large, edit small) is not none
  momentum = large.velocity * 8.0 + small.velocity
  expect momentum.x.is_near(0.8, 1e-12) and momentum.y.is_near(0.0, 1e-12)
  expect 8.0 * large.velocity.length_squared() + small.velocity.length_squared() < 0.08
  separate(edit large, edit small)
  expect gap(large, small).is_near(0.0, 1e-12)
}

test "bowls that are pressed together for a minute chime once" {
  var drift = in_still_water([floater(0.1, -0.101, 0.0, speed: 0.02), floater(0.1, 0.1, 0.0)])
  var chimes = 0
  for step in 0..6000 {
    drift.floaters[0].slip.x += 0.005
    chimes += drift.advance(step * step_samples).size
  }

  expect chimes == 1
  expect gap(drift.floaters[0], drift.floaters[1]) < 0.001
}

test "a bowl that's thrown at the wall hasn't parted from the one that rests on it" {
  var drift = in_still_water([floater(0.1, 0.2, 0.0, speed: 0.01), floater(0.1, 0.4, 0.0)])
  expect drift.advance(0).size == 1

  // In one step this would take it 15 mm away, but the wall is there. It bounces straight back.
  drift.floaters[1].slip.x = 1.5
  for step in 1..10 { expect drift.advance(step * step_samples).is_empty() }
  expect drift.floaters[0].velocity.x < -0.1
}

// The pairs with less water than this between their rims, found by trying them all.
fn pairs_within(water: F64, floaters: [Floater]) -> Set<Pair> {
  var pairs = Set<Pair>()
  for second, b in floaters {
    for first, a in floaters[..second] {
      distance = (a.position.x - b.position.x).hypot(a.position.y - b.position.y)
      if distance < a.radius + b.radius + water { pairs.add(Pair { first, second }) }
    }
  }

  pairs
}

test "the sweep finds the same pairs as trying them all" (places: List<(u8, u8, u8)>) {
  floaters = places.map(((radius, x, y)) => {
    floater(0.02 + F64(radius) / 2003.0, F64(x) / 251.0, F64(y) / 251.0)
  })

  var order = List.filled_by(floaters.size, i => Size(i))
  expect near_pairs(floaters, edit order) == pairs_within(0.01, floaters)
}

test "in a crowd, bowls stay in the pool, and chime only when they meet after parting" {
  var drift = Drift.settled(pool(each(30.0, 100.0)), crowd(), each(1..4))
  var has_not_parted = Set<Pair>(), chimes = 0
  for step in 0..1500 {
    for chime in drift.advance(step * step_samples) {
      expect gap(drift.floaters[chime.pair.first], drift.floaters[chime.pair.second]) < 0.01
      expect not has_not_parted.has(chime.pair)
      has_not_parted.add(chime.pair)
      chimes += 1
    }

    has_not_parted.retain(
      pair => gap(drift.floaters[pair.first], drift.floaters[pair.second]) < 0.01
    )
    for at, a in drift.floaters {
      expect a.position.length() + a.radius < 0.500001
      expect drift.floaters[..at].all(b => gap(a, b) > -0.01)
    }
  }

  expect chimes > 20
}

test "in a crowd, the touches are just those of the bowls that float into each other" {
  // Without eddies, the test can tell where the water will take each bowl.
  var drift = Drift { ..Drift.settled(pool(each(30.0, 100.0)), crowd(), 1), eddy_push: 0.0 }
  var touch_count = 0
  for step in 0..1500 {
    var floated = copy drift.floaters
    for edit each in floated { each.float_on(drift.current, Vec2.zero()) }

    touches = drift.move_bowls(step * step_samples)
    expect Set.of(touches.map(touch => touch.pair)) == pairs_within(0.0, floated)
    expect touches.all(touch => touch.sample / step_samples == step)
    touch_count += touches.size
  }

  expect touch_count > 100
}

test "a crowd's log has each audible touch that follows a parting of 1 cm, and no other" {
  (current, seed) = (pool(each(30.0, 100.0)), each(1..4))
  var drift = Drift.new(current, crowd(), seed), resting = Set<Pair>()
  var expected = List<Contact>(), held_back = 0

  // The first 10 s aren't recorded, but bowls that touch in them are still at rest afterward.
  for step in -1000..3000 {
    for touch in drift.move_bowls(step * 480) {
      if step >= 0 and touch.speed_um_s >= 4000 {
        if resting.has(touch.pair) { held_back += 1 } else { expected.push(touch) }
      }

      resting.add(touch.pair)
    }

    resting = resting.intersection(pairs_within(0.01, drift.floaters))
  }

  expect simulate_drift(current, crowd(), 30, seed) == expected
  expect expected.size > 50 and held_back > 50
}

// README.md gives these figures.
test "the gentler the pump, the more knocks are silent after a first touch too soft to hear" {
  (speed_cm_s, counts) = each((25.0, (6422, 12)), (3.0, (537, 66)), (2.0, (245, 78)))
  pump = Pump { x_m: 0.0, y_m: -0.555, heading_degrees: 10.0, speed_cm_s }
  current = Current.new(Pool { diameter_m: 1.5, pumps: [pump] })
  bowls = List.filled(34, bowl("A4", 18.0))
  var drift = Drift.new(current, bowls, 1)

  // A knock is a pair's first touch that's hard enough to hear, since they last parted.
  var knocked = Set<Pair>(), knocks = 0
  for step in -1000..60_000 {
    for touch in drift.move_bowls(step * 480) {
      if touch.speed_um_s < 4000 or knocked.has(touch.pair) { continue }
      knocked.add(touch.pair)
      if step >= 0 { knocks += 1 }
    }

    knocked.retain(pair => gap(drift.floaters[pair.first], drift.floaters[pair.second]) < 0.01)
  }

  chimed = simulate_drift(current, bowls, 600, 1).size
  expect (chimed, knocks - chimed) == counts
}

const courtyard: [u8] = embed "../examples/courtyard.json"

// README.md warns of this, with figures from longer runs of the same pool.
test "short takes understate a gentle pool" {
  set_time_limit(120s)
  var given = plan.parse(courtyard.utf8_lossy())
  for edit pump in given.pool.pumps { pump.speed_cm_s = 2.0 }
  current = Current.new(given.pool)

  (takes, seconds, rate): (Size, Seconds, Str) =
    each((100, 120, "7.9"), (20, 600, "8.1"), (1, 10_800, "8.8"))
  chimes = List.filled_by(takes, at => simulate_drift(current, given.bowls, seconds, 1 + at).size)
  expect (60.0 * F64(chimes.sum()) / F64(takes * seconds)).to_fixed(1) == rate
}

test "the log is in order, lies within the recording, and depends only on the seed" {
  log = simulate_drift(pool(30.0), crowd(), 10, 7)
  expect log.map(contact => contact.sample).is_sorted()
  expect log[0].sample >= 0 and log[log.size - 1].sample < 480_000
  expect simulate_drift(pool(30.0), crowd(), 10, 7) == log
  expect simulate_drift(pool(30.0), crowd(), 10, 8) != log
}

test "still water is silent" { expect simulate_drift(pool(0.0), crowd(), 5, 1).is_empty() }
