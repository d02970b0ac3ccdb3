import ./samples { bowl, contact, strength }

fn three_bowls() -> List<Bowl> {
  [bowl("C5"), bowl("E5"), Bowl { ..bowl("G#5"), ring_seconds: 0.1 }]
}

fn whole_sound(log: [Contact]) -> List<Frame> {
  mix = Mix.new(three_bowls(), log, 0.5, 1)
  mix.render(0, mix.length)
}

test "a collision rings its two bowls and no other, from its sample on" {
  (first, second, idle) = each((0, 1, 2), (0, 2, 1), (1, 2, 0))
  sound = whole_sound([contact(first, second, sample: 1234)]).map(frame => frame.left)
  expect sound.find_where(value => value != 0.0) == 1234

  levels = three_bowls().map(each => strength(sound[1234..3634], each.pitch.hertz()))
  expect min(levels[first], levels[second]) > 20.0 * levels[idle]
}

test "a chime is heard on the side where it happens" {
  (x_mm, low, high) = each((-400, 3.0, 5.0), (0, 0.999, 1.001), (400, 0.2, 0.33))
  frame = whole_sound([Contact { ..contact(0, 1), x_mm }])[10]
  expect low < frame.left / frame.right < high
}

test "the last chime rings out after the drift has ended" {
  expect whole_sound([contact(0, 1)]).size == 48_000
  expect whole_sound([contact(1, 2, sample: 47_999)]).size == 47_999 + 15_360
}

type Knock = low_pair(u16) | outer_pair(u16) | high_pair(u16)

test "any stretch is the sum of the logged bowls' rings" (
  knocks: [Knock; 4],
  start: u16,
  size: u8,
) {
  var log = knocks.map(knock => match knock {
    :low_pair(sample) => contact(0, 1, sample)
    :outer_pair(sample) => contact(0, 2, sample)
    :high_pair(sample) => contact(1, 2, sample)
  })

  log.sort_by(each => each.sample)

  // Here each ring is laid out whole, on a timeline that's long enough for any of them.
  var expected = List.filled(90_000, 0.0)
  for each in log {
    for at in [each.pair.first, each.pair.second] {
      Voice.of(three_bowls()[at]).ring(0.05, 0, edit expected[each.sample..])
    }
  }

  from = Int(start)
  for at, frame in Mix.new(three_bowls(), log, 0.5, 1).render(from, from + size) {
    expect (frame.left * F64(2).sqrt()).is_near(expected[from + at], 1e-9)
  }
}
