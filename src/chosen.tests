import ./plan { Bowl, Plan }
import ./samples { marked, plan_with }

test "her plan is laid out as she spelled it, and only its marks change" {
  bowls = [
    `{"float": "never", "name": "thé \"1\"", "diameter_cm": 14.50, "pitch": "Eb5-12"}`,
    `{"name": "soup", "diameter_cm": 18, "pitch": "659.3 Hz", "ring_seconds": 5}`,
  ]

  start = `{"wish": {"chimes_per_minute": 3}, "pool": {"diameter_m": 3.0, "pumps": []}, "bowls": [`
  text = each("", "\u{feff}") + start + bowls.join(",") + "]}"
  expect plan.parse(text) succeeds
  expect marked_plan(text, Selection { is_chosen: [true, false] }) == """
    \{
      "wish": \{
        "chimes_per_minute": 3
      },
      "pool": \{
        "diameter_m": 3.0,
        "pumps": []
      },
      "bowls": [
        \{
          "float": "always",
          "name": "thé \\"1\\"",
          "diameter_cm": 14.50,
          "pitch": "Eb5-12"
        },
        \{
          "name": "soup",
          "diameter_cm": 18,
          "pitch": "659.3 Hz",
          "ring_seconds": 5,
          "float": "never"
        }
      ]
    }

    """
}

test "any bowls read back the same but for their marks" (choices: List<(Bowl, Bool)>) {
  // A plan is refused if two bowls have one name.
  bowls = List.filled_by(choices.size, at => {
    Bowl { ..choices[at].0, name: "{at} {choices[at].0.name}" }
  })

  selection = Selection { is_chosen: choices.map(choice => choice.1) }
  kept = plan.parse(marked_plan(json.encode(plan_with(bowls)), selection))
  expect kept == plan_with(List.filled_by(bowls.size, at => {
    marked(bowls[at], if choices[at].1 { :always } else { :never })
  }))
}
