fn cents_of(text: Str) -> Int? { Int((try Pitch.read(text)).cents) }

test "notes, offsets and frequencies are read" {
  expect cents_of("A4") == 6900
  expect cents_of("C#5") == 7300
  expect cents_of("Bb4-12") == 6988
  expect cents_of("Cb4") == 5900
  expect cents_of("E5+7") == 7607
  expect cents_of("880 Hz") == 8100
  expect cents_of("261.63Hz") == 6000
}

test "what isn't an audible pitch is refused" {
  text = each("", "A", "H4", "a4", "A44", "A4+", "A4+100", "A#", "é4", "Aé", "Cb0", "B9+1", "440")
  expect Pitch.read(text) is none
}

test "a frequency has to be audible" {
  expect Pitch.read(each("0 Hz", "-440 Hz", "1e300 Hz", "nan Hz", "Hz")) is none
}

test "a pitch reads back from its text, and from its frequency" (pitch: Pitch) {
  expect Pitch.read("{pitch}") == pitch
  expect Pitch.read("{pitch.hertz()} Hz") == pitch
}

expect "{Pitch { cents: 6988 }}" == "A#4-12"
