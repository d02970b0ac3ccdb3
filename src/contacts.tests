// How two bowls stand in one step.
type Step = parted | near | soft_touch | hard_touch

// Returns the steps in which the two bowls chime.
fn chiming_steps(steps: [Step]) -> List<Int> {
  pair = Pair { first: 0, second: 1 }
  var tracker = Tracker.new(), chimed = List<Int>()
  for sample, step in steps {
    speed_um_s = if step is :hard_touch { 4000 } else { 3999 }
    var touches = List<Contact>()
    if step is :soft_touch | :hard_touch {
      touches.push(Contact { sample, pair, speed_um_s, x_mm: 0, y_mm: 0 })
    }

    for chime in tracker.chimes(touches) { chimed.push(chime.sample) }
    tracker.release(_ => step is :parted)
  }

  chimed
}

test "bowls that rattle together chime once, until they part" {
  expect chiming_steps([:hard_touch, :hard_touch, :near, :hard_touch, :parted, :hard_touch])
    == [0, 5]
}

test "bowls that settle together softly don't chime" {
  expect chiming_steps([:near, :soft_touch, :hard_touch]).is_empty()
}

test "a hard touch chimes unless there was another touch since they last parted" (
  steps: List<Step>,
) {
  var expected = List<Int>()
  for at, step in steps {
    previous = steps[..at].last_where(earlier => earlier is not :near)
    if step is :hard_touch and previous is none | some(:parted) { expected.push(at) }
  }

  expect chiming_steps(steps) == expected
}
