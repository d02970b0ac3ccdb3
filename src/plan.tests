import unicode
import ./samples { bowl, plan_with, small_plan }

// Returns the message with which the sample is refused, after one part of it is replaced.
fn refusal(part: Str, replacement: Str) -> Text {
  _ = parse(small_plan.replace(part, replacement)) catch e { return e.message }
  "accepted"
}

test "a plan is read" {
  plan = parse(small_plan)
  expect plan.pool.radius() == 0.5
  expect plan.pool.pumps[0].speed_cm_s == 30.0
  expect plan.bowls.map(bowl => "{bowl.name} {bowl.pitch}").join(", ")
    == "rice E5, soup C5, salad G4, tea A#5"
}

test "a mistake is reported with its place" {
  expect refusal("14", "0.14") == "line 8: bowls[0].diameter_cm: must be 4 to 100"
  expect refusal("C5", "H5").starts_with("line 9: bowls[1].pitch: must be a pitch")
  expect refusal("tea", `t\nea`) == "line 11: bowls[3].name: must be one line of text"
  expect refusal("-0.35", "-0.51") == "pool.pumps[0]: is outside the pool"
  expect refusal("ring_seconds", "ring")
    == "line 8: bowls[0].ring: isn't allowed here. Did you mean ring_seconds?"
}

test "any unknown field is refused in the same words, at the line of its name" (ending: Name) {
  // The new field goes before this one, which is on this line and in this object.
  (known, line, object) = each(
    ("wish", 6, ""),
    ("diameter_m", 3, "pool."),
    ("heading_degrees", 4, "pool.pumps[0]."),
    ("chimes_per_minute", 6, "wish."),
    ("pitch", 8, "bowls[0]."),
  )

  value = each("1", "\n\n1", "\{\n\"a\": []\n}")
  for name in ["{known}x", known.upper_ascii(), "line 1: the name isn't allowed here. {ending}"] {
    fields = "{json.quote(name)}: {value}, {json.quote(known)}"
    hint = hint_for(small_plan.replace(json.quote(known), fields))
    if not name.starts_with("line") { expect hint == ". Did you mean {known}?" }

    // The place has the name as the plan spells it, escapes and all, up to 100 bytes.
    spelled = json.quote(name).trim_prefix(`"`).trim_suffix(`"`)
    shown = if spelled.size <= 100 { spelled } else { spelled.first_bytes(100) + "..." }
    expect refusal(json.quote(known), fields)
      == "line {line}: {object}{shown}: isn't allowed here{hint}"
  }
}

// The spelling that the JSON reader itself suggests for this plan's unknown field, if any.
fn hint_for(text: Str) -> Text {
  _ = json.decode_strict<Plan>(text) catch e {
    reason = "{e.reason}"
    return reason[(reason.find_bytes(". Did you mean ") else reason.size)..]
  }

  panic("the plan has an unknown field")
}

// The sample, with a pool of this width and its pump at this place.
fn with_pump_at(width: Str, x: Str, y: Str) -> Text {
  small_plan
    .replace(`"diameter_m": 1.0`, `"diameter_m": ` + width)
    .replace(`"x_m": 0, "y_m": -0.35`, `"x_m": ` + x + `, "y_m": ` + y)
}

test "a pump can be exactly on the wall" {
  expect parse(with_pump_at("2.8", "0.84", "1.12")) succeeds
}

fn meters(millimeters: Int) -> Text { (F64(millimeters) / 1000.0).to_fixed(3) }

test "every whole centimeter that's on a wall is in the pool, and a millimeter further isn't" {
  for radius in 150..=3000 by 10 {
    for x in 0..=radius by 10 {
      y = (radius * radius - x * x).isqrt()
      if x * x + y * y != radius * radius { continue }
      expect parse(with_pump_at(meters(2 * radius), meters(x), meters(-y))) succeeds
      expect parse(with_pump_at(meters(2 * radius), meters(x), meters(-y - 1))) fails BadPlan { .. }
    }
  }
}

test "she can name the intervals that she wants" {
  expect parse(small_plan).wish.intervals == harmony.consonances
  expect parse(
    small_plan.replace("40", `40, "intervals": ["fifth", "major_second"]`)
  ).wish.intervals == [:fifth, :major_second]
  expect refusal("40", `40, "intervals": []`) == "line 6: wish.intervals: must name an interval"
}

type WishTenths = Int where 10 <= it <= 1_000_000

test "any wish in whole tenths is read exactly however it's written, and no finer one is" (
  drawn: WishTenths,
) {
  tenths = each(drawn, 10, 1_000_000)
  pointed = "{tenths / 10}.{tenths % 10}"
  zeros = "0".repeat(each(1, 30))
  for written in [
    pointed.trim_suffix(".0"),
    pointed,
    pointed + zeros,
    "{pointed}e{zeros}",
    "{tenths}e-1",
    "{tenths}{zeros}E-{zeros.size + 1}",
    "0.{zeros}{tenths}e+{zeros.size + "{tenths}".size - 1}",
  ] {
    expect parse(small_plan.replace("40", written)).wish.chimes_per_minute.units == tenths
  }

  // A float couldn't tell the longest of these from the wish.
  for finer in ["{pointed}5", "{pointed}{zeros}1", "{tenths}1e-2"] {
    expect refusal("40", finer).contains("tenth")
  }
}

test "a wish has to be a number from 1 to 100,000" {
  written = each("0", "-0.0", "-45", "0.9", "100000.1", "1e99", "1e-99", `"45"`, "null", "[45]")
  message = refusal("40", written)
  expect message.starts_with("line 6: wish.chimes_per_minute: ")
    and message.ends_with("1 to 100000")
}

test "a bowl can be marked always or never, and with no other word" {
  text = small_plan
    .replace(`"E5"`, `"E5", "float": "always"`)
    .replace(`"C5"`, `"C5", "float": "never"`)
    .replace(`"G4"`, `"G4", "float": null`)
  expect parse(text).bowls.map(each => each.float) == [:always, :never, none, none]

  word = each(`"sometimes"`, `"Always"`, `""`, "true", "0")
  expect refusal(`"C5"`, `"C5", "float": ` + word).starts_with("line 9: bowls[1].float: ")
}

test "a bowl can't be listed twice" {
  expect refusal("tea", each("soup", "soup ")) == `bowls[3]: "soup" is listed twice`
}

test "a bowl can't be listed twice under names that only look the same" {
  (first, second) = each(
    ("soup", "soup\u{a0}"),
    ("tea 1", "tea\u{a0}1"),
    ("tea 1", "tea  1"),
    ("soup", "so\u{200b}up"),
    ("c\u{e9}ladon", "ce\u{301}ladon"),
  )

  expect parse(small_plan.replace("soup", first).replace("salad", second)) fails BadPlan { .. }
}

fn plan_naming(first: Name, second: Name) -> Text {
  json.encode(plan_with([first, second].map(name => Bowl { ..bowl("C4"), name })))
}

test "two names are one bowl if they read the same, and two if they don't" (ending: Name) {
  name = "th\u{e9} {ending}"
  space = each(" ", "  ", "\u{a0}", "\u{2009}", "\u{202f}", "\u{3000}")
  hidden = each("\u{ad}", "\u{200b}", "\u{2060}", "\u{feff}")
  for twin in [
    unicode.nfd(name),
    "{space}{name}{space}",
    name.replace(" ", space),
    "{name} {hidden}",
    "the{hidden}\u{301} {ending}",
  ] {
    expect parse(plan_naming(name, twin)) fails BadPlan { .. }
  }

  for start in ["the ", "Th\u{e9} ", "th\u{e9}2 ", "t h\u{e9} "] {
    expect parse(plan_naming(name, "{start}{ending}")).bowls.size == 2
  }
}

test "a damaged plan is read or refused, and never panics" (position: u16, new_byte: u8?) {
  var damaged = copy small_plan.bytes
  index = Int(position) % damaged.size
  if new_byte is some(byte) { damaged[index] = byte } else { damaged.truncate(index) }
  _ = parse(damaged.utf8_lossy()) catch _ { return }
}
