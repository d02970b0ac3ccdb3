import ./samples { bowl, contact, plan_with }

fn drawing_of(log: [Contact]) -> Text {
  given = plan_with([bowl("C4"), bowl("G4"), bowl("F#4")])
  draw(given, Performance { bowls: given.bowls, log }, 10).text()
}

test "a pump is drawn at its place, with y going up the page" {
  expect drawing_of([]).contains("translate(400.0 652.0) rotate(-10.0)")
}

test "a chime is drawn at its place and time, in its interval's color" {
  (other, color) = each((1, "#ffd479"), (2, "#ff6f7d"))
  drawing = drawing_of([Contact { ..contact(0, other, sample: 240_000), x_mm: 250, y_mm: 125 }])
  expect drawing.contains("<circle cx='580.0' cy='310.0' r='5.0' fill='{color}'/>")
  expect drawing.contains("<path d='M415.0 990.0V")
}
