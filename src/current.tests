import math { tau }

fn pool_with(pumps: [Pump]) -> Current { Current.new(Pool { diameter_m: 4.0, pumps }) }

// Spreads three bytes over every place in the pool, and every heading.
fn any_pump(distance: u8, bearing: u8, heading: u8) -> Pump {
  place = toward(bearing) * (2.0 * F64(distance) / 255.0)
  Pump { x_m: place.x, y_m: place.y, heading_degrees: F64(heading) * 1.4, speed_cm_s: 50.0 }
}

fn toward(bearing: u8) -> Vector {
  angle = tau * F64(bearing) / 256.0
  Vec2 { x: angle.cos(), y: angle.sin() }
}

test "no water crosses the wall" (pumps: [(u8, u8, u8); 3], bearing: u8) {
  current = pool_with(pumps.map(((a, b, c)) => any_pump(a, b, c)))
  expect current.velocity_at(toward(bearing) * 2.0).dot(toward(bearing)).abs() < 1e-9
}

test "water doesn't gather anywhere" (pumps: [(u8, u8, u8); 3], distance: u8, bearing: u8) {
  current = pool_with(pumps.map(((a, b, c)) => any_pump(a, b, c)))
  point = toward(bearing) * (2.0 * F64(distance) / 256.0)
  var outflow = 0.0
  for side in [u8(0), 64, 128, 192] {
    outflow += current.velocity_at(point + toward(side) * 1e-5).dot(toward(side))
  }

  expect outflow.abs() < 1e-10
}

test "a jet leaves its pump along its heading, at about its speed" {
  current = pool_with([Pump { x_m: 0.0, y_m: 0.0, heading_degrees: 90.0, speed_cm_s: 20.0 }])
  velocity = current.velocity_at(Vec2.zero())
  expect velocity.x.is_near(0.0, 1e-9) and velocity.y.is_near(0.2, 0.01)
}

test "wherever a pump is and however it points, it drives the water there at about its speed" (
  bearing: u8,
  heading: u8,
) {
  pump = any_pump(each(0, 100, 190, 215, 225, 235, 245, 255), bearing, heading)
  current = pool_with([pump])
  nearby = evenly_spread(200)
    .map(offset => place_of(pump) + offset * 0.6)
    .filter(point => point.length() <= 2.0)

  // The pump's speed is 0.5 m/s. The swirl that it drives adds up to 35% of that.
  expect nearby.any(point => current.velocity_at(point).dot(direction_of(pump)) > 0.7 * 0.5)
  expect current.top_speed() < 1.4 * 0.5
}

test "a pump along the wall turns the whole pool its way" {
  (heading_degrees, far_side) = each((0.0, -1.0), (180.0, 1.0))
  current = pool_with([Pump { x_m: 0.0, y_m: -1.5, heading_degrees, speed_cm_s: 20.0 }])
  expect current.velocity_at(Vec2 { x: 0.0, y: 1.5 }).x * far_side > 0.03
}

expect pool_with([]).velocity_at(Vec2 { x: 1.0, y: 0.5 }).length() == 0.0
