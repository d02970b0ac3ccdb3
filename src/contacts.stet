// Decides which touches between bowls are collisions that chime.

// Two different bowls, by their positions in the list of those that are afloat.
pub data Pair { first: Size, second: Size } where first < second

// A touch. `sample` is its time in the recording, and `speed_um_s` is how fast the bowls were
// closing, in micrometers a second. These are all whole numbers, so that the log can give exactly
// what the sound is made from.
pub data Contact { sample: Int, pair: Pair, speed_um_s: Int, x_mm: Int, y_mm: Int }

// A slower touch than this makes no sound that could be heard.
pub const quietest_speed_um_s = 4000

// Bowls have parted once there's this much water between them, in meters.
pub const parting_gap = 0.01

// Remembers the pairs that have touched and haven't parted since.
pub type Tracker { pub readonly resting: Set<Pair> }

pub fn Tracker.new() -> Tracker { Tracker { resting: Set() } }

// Whether the touch at `at` is audible, and is the first of its pair.
pub spec fn is_first_audible(touches: [Contact], at: Int) -> Bool {
  0 <= at < touches.size
    and touches[at].speed_um_s >= quietest_speed_um_s
    and every earlier in 0..at { touches[earlier].pair != touches[at].pair }
}

// Whether each chime is an audible touch, and no two are of the same pair.
pub spec fn are_audible_touches(chimes: [Contact], touches: [Contact]) -> Bool {
  every at, chime in chimes {
    touches.has(chime)
      and chime.speed_um_s >= quietest_speed_um_s
      and every earlier in 0..at { chimes[earlier].pair != chime.pair }
  }
}

// Takes the touches in one step of the simulation, and returns those that chime.
pub fn Tracker.chimes(edit self, touches: [Contact]) -> List<Contact> {
  // A pair is at rest from when it touches, however softly.
  claim every touch in touches { @resting.has(touch.pair) }
  claim every pair in old @resting { @resting.has(pair) }
  claim every pair in @resting {
    (old @resting).has(pair) or touches.any(touch => touch.pair == pair)
  }

  // A pair that's at rest doesn't chime.
  claim every chime in result { not (old @resting).has(chime.pair) }

  // Only audible touches chime, once for each pair, and every one that ends a parting does.
  claim are_audible_touches(result, touches)
  claim every at, touch in touches {
    if is_first_audible(touches, at) and not (old @resting).has(touch.pair) { result.has(touch) }
  }

  var chimes = List<Contact>()
  for done, touch in touches {
    invariant every pair in @resting {
      (old @resting).has(pair) or touches[..done].any(each => each.pair == pair)
    }

    if @resting.has(touch.pair) { continue }
    @resting.add(touch.pair)
    if touch.speed_um_s >= quietest_speed_um_s { chimes.push(touch) }
  }

  chimes
}

// Lets the pairs that have parted chime again.
pub fn Tracker.release(edit self, has_parted: fn(Pair) -> Bool) {
  claim every pair in old @resting { @resting.has(pair) == not has_parted(pair) }
  claim every pair in @resting { (old @resting).has(pair) }

  @resting.retain(pair => not has_parted(pair))
}
