// A wish's rate, however it's written.
import server/scenarios
import ../main { five_bowls, report_of, saved_in, with_tool, write_plan }
import ./known_reports { Report, five_bowls_seed_2, five_bowls_three_takes }

test "a wish can be in tenths, or have a point or an exponent, and chosen.json keeps it"
    with scenarios {
  with_tool(() => {
    (written, printed, density, score) = each(
      ("45", "45", "20.0", "13.3"),
      ("45.0", "45", "20.0", "13.3"),
      ("4.5e1", "45", "20.0", "13.3"),
      ("2.5", "2.5", "27.8", "18.5"),
    )

    write_plan(five_bowls, wish: written)
    expected = Report { ..five_bowls_seed_2, wish: printed, density, score }
    expect report_of("plan.json --out piece --seconds 60 --seed 2") == expected.text()
    expect saved_in("piece").chosen.contains("\"chimes_per_minute\": {written}\n")
  })
}

test "a wish in tenths is scored over all of the takes" with scenarios {
  with_tool(() => {
    write_plan(five_bowls, wish: "16.4")
    expected = Report { ..five_bowls_three_takes, wish: "16.4", density: "97.6", score: "91.5" }
    expect report_of("plan.json --out piece --seconds 60 --seed 39 --takes 3") == expected.text()
  })
}
