// The steady current on the pool's surface. It's a swirl that the pumps drive together, plus a jet
// at each pump. Neither crosses the wall, and neither gathers water anywhere, so bowls keep
// circling and don't collect in one spot.
import vectors { Vec2 }
import ./plan { Pool, Pump }

// A position in meters from the pool's center, or a velocity in meters a second.
pub type Vector = Vec2<F64>

// A jet is the stream between two vortices that turn opposite ways. This is the distance from the
// pump to each of them, and the size of their cores, in pool radii.
const jet_half_width = 0.15

// A jet draws its water from behind it, and needs somewhere to send it. So one that's square to the
// wall forms at least this far from it, in pool radii. One that runs along the wall needs no room.
const jet_room = 0.25

// How much of a jet's speed the swirl gets, if the pump is at the wall and points along it.
const swirl_share = 0.7

// `center` is in pool radii. A vortex of positive strength turns counterclockwise.
data Vortex { center: Vector, strength: F64 }

pub type Current { pub readonly radius: F64, swirl: F64, vortices: List<Vortex> }

pub fn place_of(pump: Pump) -> Vector { Vec2 { x: pump.x_m, y: pump.y_m } }

pub fn direction_of(pump: Pump) -> Vector { toward_degrees(pump.heading_degrees) }

pub fn toward_degrees(degrees: F64) -> Vector {
  angle = degrees.to_radians()
  Vec2 { x: angle.cos(), y: angle.sin() }
}

pub fn Current.new(pool: Pool) -> Current {
  var torque = 0.0, vortices = List<Vortex>()
  for pump in pool.pumps {
    place = place_of(pump) / pool.radius()
    direction = direction_of(pump)
    speed = pump.speed_cm_s / 100.0
    torque += place.cross(direction) * speed * speed
    vortices.append(jet(place, direction, speed))
  }

  // The swirl speeds up until its drag, which grows as the square of its speed, matches the torque.
  swirl = swirl_share * torque.abs().sqrt().copysign(torque)
  Current { radius: pool.radius(), swirl, vortices }
}

// `place` is the pump's, in pool radii.
fn jet(place: Vector, direction: Vector, speed: F64) -> List<Vortex> {
  nearest_wall = place.normalize_or_zero()
  farthest = 1.0 - jet_room * nearest_wall.dot(direction).abs()
  middle = if place.length() > farthest { nearest_wall * farthest } else { place }

  // In open water, these strengths give the stream a speed of exactly 1.
  to_left = direction.perpendicular() * jet_half_width
  left = Vortex { center: middle + to_left, strength: jet_half_width }
  right = Vortex { center: middle - to_left, strength: -jet_half_width }

  // Along the wall, their mirror images add to the stream, and would make it up to twice as fast.
  at_wall = (left.velocity_at(nearest_wall) + right.velocity_at(nearest_wall)).length()
  scale = speed / max(at_wall, 1.0)
  [left, right].map(vortex => Vortex { ..vortex, strength: vortex.strength * scale })
}

// Includes the vortex's mirror image beyond the wall, which cancels the flow through the wall.
fn Vortex.velocity_at(self, point: Vector) -> Vector {
  core = jet_half_width * jet_half_width
  offset = point - @center
  own = offset / (offset.length_squared() + core)

  reach = @center.length_squared()
  image_distance = 1.0 - 2.0 * point.dot(@center) + point.length_squared() * reach
  image = (point * reach - @center) / (image_distance + core)
  (own - image).perpendicular() * @strength
}

pub fn Current.velocity_at(self, position: Vector) -> Vector {
  point = position / @radius

  // The wall holds the outer water back, so bowls on inner paths overtake those outside them.
  var velocity = point.perpendicular() * (@swirl * (1.0 - 0.5 * point.length_squared()))
  for vortex in @vortices { velocity += vortex.velocity_at(point) }
  velocity
}

// The root mean square of the speed over the whole surface.
pub fn Current.typical_speed(self) -> F64 {
  points = evenly_spread(200)
  total = points.sum(point => @velocity_at(point * @radius).length_squared())
  (total / F64(points.size)).sqrt()
}

// The fastest water among points that are much closer together than a jet is wide.
pub fn Current.top_speed(self) -> F64 {
  evenly_spread(2000).map(point => @velocity_at(point * @radius).length()).max()
    else panic("there are points")
}

// Covers a circle of radius 1 evenly, in the way of a sunflower's seeds.
pub fn evenly_spread(count: Size) -> List<Vector> {
  golden_angle = 137.508
  List.filled_by(count, i => {
    toward_degrees(golden_angle * F64(i)) * ((F64(i) + 0.5) / F64(count)).sqrt()
  })
}
