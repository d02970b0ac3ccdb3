// Judging a set by several takes, and hearing the saved one again.
import server/scenarios { CommandResult, run_command }
import ../main { report_of, saved_in, with_tool, write_plan }
import ../plan { Plan }
import ../samples { marked }
import ./known_reports { Report }
import ./plain_model { write_busy_plan }

test "a set is judged over four takes, and its saved take is heard again" with scenarios {
  with_tool(() => {
    write_plan(
      [
        "cracked 30 C4 never",
        "salad 26 G4 always",
        "soup 19 C5 always",
        "rice 15 D5 always",
        "lent_out 17 B4 never",
        "tea 14 E5 always",
        "noodle 22 A4 always",
      ],
      wish: "6",
    )

    four_takes = Report {
      bowls: 5,
      wish: "6",
      rate: "9.0",
      density: "66.7",
      harmony: "61.1",
      score: "47.2",
      heard: """
        Float these 5 of your 7 bowls:
          salad   26 cm  G4  6 chimes
          soup    19 cm  C5  4 chimes
          rice    15 cm  D5   1 chime
          tea     14 cm  E5  2 chimes
          noodle  22 cm  A4  7 chimes

        The intervals that met:
          major_second  7  not wanted
          minor_third   1
          major_third   2
        """,
      takes: """
        Take 1, seed 7: 14.0 chimes a minute, longest wait 8.6 s
        Take 2, seed 8: 10.0 chimes a minute, longest wait 13.0 s, saved
        Take 3, seed 9: 7.0 chimes a minute, longest wait 13.4 s
        Take 4, seed 10: 5.0 chimes a minute, longest wait 26.5 s
        """,
    }

    expect report_of("plan.json --out piece --seconds 60 --seed 7 --takes 4") == four_takes.text()

    // The same chimes are heard, but they're now scored by themselves.
    alone = Report {
      ..four_takes,
      rate: "10.0",
      density: "60.0",
      harmony: "30.0",
      score: "28.5",
      takes: none,
    }

    expect report_of("piece/chosen.json --out again --seconds 60 --seed 8") == alone.text()

    kept = saved_in("piece")
    expect saved_in("again") == kept

    expect run_command("piece/chosen.json --out piece --seconds 60") == CommandResult {
      exit_code: 2,
      stderr: "bowls: piece/chosen.json: the output would replace this file\n",
    }

    expect saved_in("piece") == kept
  })
}

test "the kept set is the printed one, and running it gives the same sound and log" with scenarios {
  with_tool(() => {
    given = write_busy_plan(1.2)
    (takes, seed) = each((1, 1), (1, 2), (4, 1), (4, -9))
    printed = report_of("busy.json -o out --seconds 6 --trials 11 --takes {takes} --seed {seed}")
    listed =
      printed.lines().filter(line => line.contains(" cm ")).map(line => line.words().list()[0])
    kept = plan.parse(saved_in("out").chosen)
    bowls =
      given.bowls.map(bowl => marked(bowl, if listed.has(bowl.name) { :always } else { :never }))
    expect kept == Plan { ..given, bowls }

    saved_line = printed.lines().first_where(line => line.ends_with(", saved"))
    saved_seed = if saved_line is some(line) {
      line.words().list()[3].trim_suffix(":")
    } else {
      "{seed}"
    }

    again = report_of("out/chosen.json -o again --seconds 6 --seed {saved_seed}")
    expect again.lines()[2] == ""
    expect saved_in("again") == saved_in("out")
  })
}

test "silent takes count in the score, but aren't saved" with scenarios {
  with_tool(() => {
    write_plan(["salad 26 G4", "cracked 30 C4 never", "soup 19 C5 always"], wish: "1")

    expected = Report {
      bowls: 2,
      wish: "1",
      rate: "0.8",
      density: "80.0",
      harmony: "100.0",
      score: "80.0",
      heard: """
        Float these 2 of your 3 bowls:
          salad  26 cm  G4  2 chimes
          soup   19 cm  C5  2 chimes

        The intervals that met:
          fourth  2
        """,
      takes: """
        Take 1, seed 6: 0.0 chimes a minute, longest wait 60.0 s
        Take 2, seed 7: 0.0 chimes a minute, longest wait 60.0 s
        Take 3, seed 8: 0.0 chimes a minute, longest wait 60.0 s
        Take 4, seed 9: 2.0 chimes a minute, longest wait 42.9 s, saved
        Take 5, seed 10: 2.0 chimes a minute, longest wait 38.8 s
        """,
    }

    expect report_of("plan.json --out piece --seconds 60 --seed 6 --takes 5") == expected.text()
  })
}

test "a bowl that can't fit beside the always bowls is left out, and a tie saves the first take"
    with scenarios {
  with_tool(() => {
    write_plan(
      [
        "salad 26 G4 always",
        "soup 19 C5 always",
        "basin 100 C3",
        "rice 15 D5 always",
        "tea 14 E5 always",
        "noodle 22 A4 always",
      ],
      wish: "8",
    )

    expected = Report {
      bowls: 5,
      wish: "8",
      rate: "9.0",
      density: "88.9",
      harmony: "83.3",
      score: "77.8",
      heard: """
        Float these 5 of your 6 bowls:
          salad   26 cm  G4  3 chimes
          soup    19 cm  C5  4 chimes
          rice    15 cm  D5  7 chimes
          tea     14 cm  E5  2 chimes
          noodle  22 cm  A4  4 chimes

        The intervals that met:
          major_second  3  not wanted
          fourth        3
          fifth         4
        """,
      takes: """
        Take 1, seed 4: 10.0 chimes a minute, longest wait 11.5 s, saved
        Take 2, seed 5: 8.0 chimes a minute, longest wait 21.6 s
        """,
    }

    expect report_of("plan.json --out piece --seconds 60 --seed 4 --takes 2") == expected.text()
  })
}

test "the seeds can run up to the largest number, or up from the smallest" with scenarios {
  with_tool(() => {
    options = each(
      "--takes 1 --seed 9223372036854775807",
      "--takes 100 --seed 9223372036854775708",
      "--takes 2 --seed -9223372036854775808",
    )

    expect run_command("plan.json -o out --seconds 15 --trials 1 {options}").exit_code == 0
  })
}
