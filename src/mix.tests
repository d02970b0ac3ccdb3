import ./samples { bowl, contact, strength }

fn three_bowls() -> List<Bowl> {
  [bowl("C5"), bowl("E5"), Bowl { ..bowl("G#5"), ring_seconds: 0.1 }]
}

fn whole_sound(log: [Contact]) -> List<Frame> {
  mix = Mix.new(three_bowls(), log, 0.5, 1, :once)
  mix.render(0, mix.length)
}

test "a collision rings its two bowls and no other, from its sample on" {
  (first, second, idle) = each((0, 1, 2), (0, 2, 1), (1, 2, 0))
  sound = whole_sound([contact(first, second, sample: 1234)]).map(frame => frame.left)
  expect sound.find_where(value => value != 0.0) == 1234

  levels = three_bowls().map(each => strength(sound[1234..3634], each.pitch.hertz()))
  expect min(levels[first], levels[second]) > 20.0 * levels[idle]
}

test "a chime is heard on the side where it happens" {
  (x_mm, low, high) = each((-400, 3.0, 5.0), (0, 0.999, 1.001), (400, 0.2, 0.33))
  frame = whole_sound([Contact { ..contact(0, 1), x_mm }])[10]
  expect low < frame.left / frame.right < high
}

test "the last chime rings out after the drift has ended" {
  expect whole_sound([contact(0, 1)]).size == 48_000
  expect whole_sound([contact(1, 2, sample: 47_999)]).size == 47_999 + 15_360
}

type Knock = low_pair(u16) | outer_pair(u16) | high_pair(u16)

test "any stretch is the sum of the logged bowls' rings" (
  knocks: [Knock; 4],
  start: u16,
  size: u8,
) {
  var log = knocks.map(knock => match knock {
    :low_pair(sample) => contact(0, 1, sample)
    :outer_pair(sample) => contact(0, 2, sample)
    :high_pair(sample) => contact(1, 2, sample)
  })

  log.sort_by(each => each.sample)

  // Here each ring is laid out whole, on a timeline that's long enough for any of them.
  var expected = List.filled(90_000, 0.0)
  for each in log {
    for at in [each.pair.first, each.pair.second] {
      Voice.of(three_bowls()[at]).ring(0.05, 0, edit expected[each.sample..])
    }
  }

  from = Int(start)
  for at, frame in Mix.new(three_bowls(), log, 0.5, 1, :once).render(from, from + size) {
    expect (frame.left * F64(2).sqrt()).is_near(expected[from + at], 1e-9)
  }
}

test "in a loop, the last chime rings on from the start" {
  log = [contact(1, 2, sample: 47_999)]
  mix = Mix.new(three_bowls(), log, 0.5, 1, :looped)
  expect mix.length == 48_000

  (looped, once) = (mix.render(0, 48_000), Mix.new(three_bowls(), log, 0.5, 1, :once))
  expect looped[47_999..] == once.render(47_999, 48_000)
  expect looped[..15_359] == once.render(48_000, once.length)
  expect looped[15_359..47_999].all(frame => frame.left == 0.0 and frame.right == 0.0)
}

test "a loop in which every ring fades in time is the usual sound" {
  log = [contact(0, 1), contact(0, 2, sample: 48_000 - 15_360)]
  expect Mix.new(three_bowls(), log, 0.5, 1, :looped).render(0, 48_000) == whole_sound(log)
}

test "any stretch of a loop is what's heard once the take has been repeating for a while" (
  samples: [u16; 2],
  start: u16,
  size: u8,
) {
  // The first bowl rings for 4.8 s, so it's heard in up to six laps.
  bowls = [Bowl { ..bowl("C5"), ring_seconds: 3.0 }, bowl("E5")]
  times = samples.map(sample => Int(sample) % 48_000).sorted()
  looped = Mix.new(bowls, times.map(time => contact(0, 1, time)), 0.5, 1, :looped)

  var repeats = List<Contact>()
  for second in 0..8 {
    for time in times { repeats.push(contact(0, 1, second * 48_000 + time)) }
  }

  from = Int(start) % 48_000
  to = min(from + size, 48_000)
  last_repeat = Mix.new(bowls, repeats, 0.5, 8, :once).render(7 * 48_000 + from, 7 * 48_000 + to)
  for at, frame in looped.render(from, to) {
    expect frame.left.is_near(last_repeat[at].left, 1e-9)
      and frame.right.is_near(last_repeat[at].right, 1e-9)
  }
}
