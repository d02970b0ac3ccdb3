import ./samples { bowl }

fn interval_from_c4(note: Str) -> (Interval, Int) {
  nearest_interval(bowl("C4").pitch, bowl(note).pitch)
}

fn fit_with_c4(note: Str) -> Percent { fit(bowl("C4").pitch, bowl(note).pitch, consonances) }

test "intervals are named, up or down and across octaves" {
  expect interval_from_c4("C4+30") == (:unison, 30)
  expect interval_from_c4("G4") == (:fifth, 0)
  expect interval_from_c4("G3") == (:fourth, 0)
  expect interval_from_c4("E5-14") == (:major_third, 14)
  expect interval_from_c4("C6-5") == (:octave, 5)
  expect interval_from_c4("C#5") == (:minor_second, 0)
}

test "a wanted interval fits less as it goes out of tune, and any other doesn't fit" {
  expect fit_with_c4("G4") == 100
  expect fit_with_c4("G4-20") == 100
  expect fit_with_c4("G4-35") == 50
  expect fit_with_c4("G4-50") == 0
  expect fit_with_c4("F#4") == 0
}

test "it doesn't matter which bowl comes first" (a: Pitch, b: Pitch, wanted: List<Interval>) {
  expect fit(a, b, wanted) == fit(b, a, wanted)
}
