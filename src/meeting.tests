import ./samples { bowl, contact }

test "a meeting has its contact's bowls, and only its fit depends on their tuning" {
  afloat = [bowl("C4"), bowl("F#4"), bowl("G4-35")]
  met = Meeting.of(contact(0, 2), afloat)
  expect met.first == afloat[0] and met.second == afloat[2]
  expect met.interval() == :fifth
  expect met.fit(Wish { chimes_per_minute: 1 }) == 50
}
