// Floats bowls on the current, and finds when they collide. Each bowl is a disk that moves with the
// water under it, plus a slip that comes from knocks and eddies, and that drag wears away.
import random
import vectors { Vec2 }
import ./contacts { Contact, Pair, Tracker, are_audible_touches, is_first_audible, parting_gap }
import ./current { Current, Vector, toward_degrees }
import ./plan { Bowl }
import ./timing { Seconds, sample_rate }

const steps_per_second = 100
const step_samples = sample_rate / steps_per_second
const step_seconds = 1.0 / F64(steps_per_second)

// In meters a second. Faster water would carry the smallest bowl further than its radius in a step,
// and bowls could pass through each other.
pub const fastest_current = 2.0

// The bowls drift this long before the recording starts, so that it doesn't catch them settling.
const settling_steps = 10 * steps_per_second

// The share of the closing speed with which a bowl rebounds from another, and from the soft wall.
const bowl_bounce = 0.6
const wall_bounce = 0.3

const easing_passes = 4

// The share of a bowl's slip that drag takes in each step.
const drag = step_seconds / 2.0

// The slip that eddies keep up along each axis, as a share of the current's typical speed.
const eddy_share = 0.25

data Floater { radius: F64, position: Vector, velocity: Vector, slip: Vector }

// What happened in one step, and where it left the bowls. Only the proofs keep these.
spec data Step { touches: [Contact], chimes: [Contact], floaters: [Floater] }

// The rule's 1 cm is written out on purpose. With `parting_gap` here, a slip in that constant would
// change the rule along with the code, and the claims would still be proved.
spec fn are_apart(floaters: [Floater], pair: Pair) -> Bool {
  pair.second < floaters.size and gap(floaters[pair.first], floaters[pair.second]) >= 0.01
}

// Whether the pair touched in a step before `now`, and no step since has left it 1 cm apart.
spec fn is_at_rest(history: [Step], now: Int, pair: Pair) -> Bool {
  any touched, step in history {
    touched < now and step.touches.any(touch => touch.pair == pair) and every at, since in history {
      if touched <= at < now { not are_apart(since.floaters, pair) }
    }
  }
}

type Drift {
  current: Current,
  floaters: List<Floater>,
  left_to_right: List<Size>,  // This is kept between steps, since it's then nearly sorted.
  tracker: Tracker,
  eddy_push: F64,
  rng: random.Rng,
  history: ProofOnly<List<Step>> = proof_only([]),
}
  // Once two bowls have touched, however softly, they don't chime until they've parted.
  claim every now, step in @history {
    every chime in step.chimes { not is_at_rest(@history, now, chime.pair) }
  }

  // Any other touch chimes if it's audible. Nothing else does, and no pair chimes twice in a step.
  claim every now, step in @history {
    every at, touch in step.touches {
      if is_first_audible(step.touches, at) and not is_at_rest(@history, now, touch.pair) {
        step.chimes.has(touch)
      }
    }
  }

  claim every step in @history { are_audible_touches(step.chimes, step.touches) }

  // The tracker remembers all that those rules need of the history.
  claim every pair: Pair {
    @tracker.resting.has(pair) == is_at_rest(@history, @history.size, pair)
  }

// Returns the collisions in order of time. Their pairs are positions in `bowls`.
pub fn simulate_drift(
  current: Current,
  bowls: [Bowl],
  seconds: Seconds,
  seed: Int,
) -> List<Contact> {
  // What drifts is these bowls, in this order, on this current and with this seed.
  claim before Drift.new(water, floated, used_seed) {
    identical(water, current) and identical(floated, bowls) and used_seed == seed
  }

  // The log has the chimes of one unbroken drift, from when it had settled.
  claim last Drift.advance(drift, _) returned _
    and drift.history.size == settling_steps + seconds * steps_per_second
    and result == drift.history[settling_steps..].flat_map(step => step.chimes)

  var drift = Drift.settled(current, bowls, seed), log = List<Contact>()
  for step in 0..seconds * steps_per_second {
    invariant drift.history.size == settling_steps + step
    invariant log == drift.history[settling_steps..].flat_map(each => each.chimes)
    invariant step == 0
      or (last Drift.advance(latest, _) returned _ and identical(latest.history, drift.history))

    log.extend(drift.advance(step * step_samples))
  }

  log
}

fn Drift.settled(current: Current, bowls: [Bowl], seed: Int) -> Drift {
  claim result.history.size == settling_steps

  var drift = Drift.new(current, bowls, seed)
  for step in -settling_steps..0 { _ = drift.advance(step * step_samples) }
  drift
}

fn Drift.new(current: Current, bowls: [Bowl], seed: Int) -> Drift {
  // The floaters are in the bowls' order, which is what lets a pair name the bowls that ring.
  claim result.floaters.size == bowls.size and every at, bowl in bowls {
    identical(result.floaters[at].radius, bowl.diameter_cm / 200.0)
  }

  var rng = random.new(seed), floaters = List<Floater>()
  for bowl in bowls {
    floaters.push(launch(bowl.radius(), current, floaters, edit rng))
  }

  // Pushes of up to this size, either way, just make up for what drag takes.
  eddy_push = eddy_share * current.typical_speed() * (6.0 * drag).sqrt()
  left_to_right = List.filled_by(bowls.size, i => Size(i))
  Drift { current, floaters, left_to_right, tracker: Tracker.new(), eddy_push, rng }
}

// Puts a bowl on open water. If it finds none, the bowls push each other apart as they settle.
fn launch(radius: F64, current: Current, afloat: [Floater], edit rng: random.Rng) -> Floater {
  var floater = Floater { radius, position: Vec2.zero(), velocity: Vec2.zero(), slip: Vec2.zero() }
  for _ in 0..100 {
    distance = (current.radius - radius) * rng.float().sqrt()
    floater.position = toward_degrees(360.0 * rng.float()) * distance
    if afloat.all(other => gap(floater, other) > parting_gap) { break }
  }

  floater
}

// Runs the step that begins at the sample `start`, and returns its chimes in order of time.
fn Drift.advance(edit self, start: Int) -> List<Contact> {
  claim any Drift.move_bowls(_, _) returned touches {
    identical(@history, old @history + [Step { touches, chimes: result, floaters: @floaters }])
  }

  spec earlier = @history
  touches = @move_bowls(start)
  chimes = @tracker.chimes(touches)

  // Partway through a step, a bowl can be inside the wall or a third bowl, with a gap behind it
  // that never really opens. So only the places where the step leaves them count.
  @tracker.release(pair => gap(@floaters[pair.first], @floaters[pair.second]) >= parting_gap)
  @history = proof_only(@history + [Step { touches, chimes, floaters: @floaters }])
  prove every pair: Pair {
    is_at_rest(@history, @history.size, pair)
      == (not are_apart(@floaters, pair)
        and (is_at_rest(earlier, earlier.size, pair) or touches.any(touch => touch.pair == pair)))
  } by {
    rest_after_step(earlier, Step { touches, chimes, floaters: @floaters }, pair)
  }

  chimes
}

proof fn rest_after_step(history: [Step], step: Step, pair: Pair) {
  claim is_at_rest(history + [step], history.size + 1, pair)
    == (not are_apart(step.floaters, pair)
      and (is_at_rest(history, history.size, pair)
        or step.touches.any(touch => touch.pair == pair)))
}

// Moves the bowls through that step, and returns all of their touches in order of time.
fn Drift.move_bowls(edit self, start: Int) -> List<Contact> {
  for edit floater in @floaters {
    eddy = Vec2 { x: 2.0 * @rng.float() - 1.0, y: 2.0 * @rng.float() - 1.0 }
    floater.float_on(@current, eddy * @eddy_push)
  }

  near = near_pairs(@floaters, edit @left_to_right)
  var touches = List<Contact>()
  for pair in near {
    @floaters.edit_two(pair.first, pair.second, (a, b) => {
      if collide(edit a, edit b) is some(impact) { touches.push(impact.as_contact(pair, start)) }
    })
  }

  @ease_apart(near)
  touches.sort_by(touch => touch.sample)
  touches
}

// In a jam, moving a bowl off one neighbor or the wall pushes it into another, so this repeats.
fn Drift.ease_apart(edit self, near: Set<Pair>) {
  for _ in 0..easing_passes {
    for pair in near {
      @floaters.edit_two(pair.first, pair.second, (a, b) => separate(edit a, edit b))
    }

    for edit floater in @floaters { floater.stay_within(@current.radius) }
  }
}

fn Floater.float_on(edit self, current: Current, eddy: Vector) {
  // With the water's velocity at the start of the step, a circling bowl would spiral outward.
  halfway = @position + @velocity * (step_seconds / 2.0)
  @slip = @slip * (1.0 - drag) + eddy
  @velocity = current.velocity_at(halfway) + @slip
  @position += @velocity * step_seconds
}

fn Floater.knock(edit self, change: Vector) {
  @velocity += change
  @slip += change
}

fn Floater.stay_within(edit self, pool_radius: F64) {
  room = pool_radius - @radius
  if @position.length() <= room { return }
  outward = @position.normalize_or_zero()
  @position = outward * room
  @knock(outward * (-(1.0 + wall_bounce) * max(@velocity.dot(outward), 0.0)))
}

// The water between two rims, which is negative if they overlap.
fn gap(a: Floater, b: Floater) -> F64 { (b.position - a.position).length() - a.radius - b.radius }

fn Floater.left_edge(self) -> F64 { @position.x - @radius }

// Finds the pairs that are closer than the parting gap, by sweeping the pool from left to right.
fn near_pairs(floaters: [Floater], edit left_to_right: [Size]) -> Set<Pair> {
  left_to_right.sort_with((a, b) => floaters[a].left_edge() < floaters[b].left_edge())
  var near = Set<Pair>()
  for at, a in left_to_right {
    reach = floaters[a].position.x + floaters[a].radius + parting_gap
    for b in left_to_right[at + 1..] {
      if floaters[b].left_edge() > reach { break }
      if gap(floaters[a], floaters[b]) < parting_gap {
        near.add(Pair { first: min(a, b), second: max(a, b) })
      }
    }
  }

  near
}

// `seconds_ago` is how long before the end of the step the rims met.
data Impact { place: Vector, speed: F64, seconds_ago: F64 }

// Points from a's center to b's. Bowls with the same center can part in any direction.
fn normal_between(a: Floater, b: Floater) -> Vector {
  (b.position - a.position).normalize() else Vec2 { x: 1.0, y: 0.0 }
}

// How much of the giving way falls to a. Bowls are alike in shape, so mass goes as the radius
// cubed.
fn yielding_share(a: Floater, b: Floater) -> F64 {
  b.radius.powi(3) / (a.radius.powi(3) + b.radius.powi(3))
}

// If the bowls touch, makes them rebound.
fn collide(edit a: Floater, edit b: Floater) -> Impact? {
  overlap = -gap(a, b)
  if overlap < 0.0 { return none }

  normal = normal_between(a, b)
  speed = max((a.velocity - b.velocity).dot(normal), 0.0)
  seconds_ago = if overlap < speed * step_seconds { overlap / speed } else { step_seconds }
  place = a.position - a.velocity * seconds_ago + normal * a.radius

  rebound = normal * (speed * (1.0 + bowl_bounce))
  share = yielding_share(a, b)
  a.knock(rebound * -share)
  b.knock(rebound * (1.0 - share))
  Impact { place, speed, seconds_ago }
}

// If the bowls overlap, moves them apart until they just touch.
fn separate(edit a: Floater, edit b: Floater) {
  overlap = -gap(a, b)
  if overlap <= 0.0 { return }

  push = normal_between(a, b) * overlap
  share = yielding_share(a, b)
  a.position -= push * share
  b.position += push * (1.0 - share)
}

fn Impact.as_contact(self, pair: Pair, step_start: Int) -> Contact {
  Contact {
    sample: step_start + nearest((1.0 - @seconds_ago / step_seconds) * F64(step_samples - 1)),
    pair,
    speed_um_s: nearest(@speed * 1e6),
    x_mm: nearest(@place.x * 1e3),
    y_mm: nearest(@place.y * 1e3),
  }
}

fn nearest(x: F64) -> Int {
  x.round().to_int() else panic("places and speeds stay finite")
}
