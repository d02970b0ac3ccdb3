// These tests run the real main on a simulated machine.
import codec
import json
import sha256
import server/scenarios { CommandResult, read_file, read_file_bytes, run_command, write_file }
import ./plan { Plan }
import ./samples { marked, small_plan }
import ./end_to_end/known_reports {
  Report, five_bowls_seed_15, five_bowls_seed_2, five_bowls_seed_20, five_bowls_three_takes,
}
import ./end_to_end/plain_model { expect_sound, play, read_log, write_busy_plan }

pub fn with_tool(scene: fn()) {
  scenarios.run(
    main,
    autostart: false,
    files: [
      ("plan.json", small_plan),
      ("no_tea.json", small_plan.replace(`"A#5"`, `"A#5", "float": "never"`)),
      ("empty.json", "\{}"),
    ],
    scene,
  )
}

// Writes plan.json, with a 1.5 m pool. A bowl is given as "salad 26 G4", and may end with its mark.
// `wish` is the chimes a minute, as they're to be spelled in the JSON.
pub fn write_plan(bowls: [Str], wish: Str = "10") {
  listed = bowls.map(bowl => {
    words = bowl.words().list()
    mark = if words.get(3) is some(word) { ", \"float\": \"{word}\"" } else { "" }
    "\{\"name\": \"{words[0]}\", \"diameter_cm\": {words[1]}, \"pitch\": \"{words[2]}\"{mark}}"
  })

  write_file(
    "plan.json",
    """
      \{
        "pool": \{
          "diameter_m": 1.5,
          "pumps": [\{"x_m": 0, "y_m": -0.55, "heading_degrees": 10, "speed_cm_s": 25}]
        },
        "wish": \{"chimes_per_minute": {wish}},
        "bowls": [{listed.join(", ")}]
      }
      """,
  )
}

// Their marks leave one selection to try.
pub const five_bowls: [Str] = [
  "salad 26 G4 always",
  "soup 19 C5 always",
  "rice 15 D5 always",
  "tea 14 E5 always",
  "noodle 22 A4 always",
]

// Writes still.json, which is the small plan with its pump stopped.
pub fn write_still_plan() {
  write_file("still.json", small_plan.replace(`"speed_cm_s": 30`, `"speed_cm_s": 0`))
}

// Runs a command that has to succeed, and returns what it printed.
pub fn report_of(command: Str) -> Text {
  result = run_command(command)
  expect result.exit_code == 0 and result.stderr == ""
  result.stdout
}

// The four files of a piece.
pub data Saved { sound: List<u8>, log: Text, picture: Text, chosen: Text }

// Reads a piece back. The test fails if any of its files is missing.
pub fn saved_in(folder: Str) -> Saved {
  Saved {
    sound: read_file_bytes("{folder}/chimes.wav") else panic("the sound was saved"),
    log: read_file("{folder}/contacts.csv") else panic("the log was saved"),
    picture: read_file("{folder}/pool.svg") else panic("the picture was saved"),
    chosen: read_file("{folder}/chosen.json") else panic("the chosen set was saved"),
  }
}

test "the seeds can run up to the largest number, or up from the smallest" with scenarios {
  with_tool(() => {
    options = each(
      "--takes 1 --seed 9223372036854775807",
      "--takes 100 --seed 9223372036854775708",
      "--takes 2 --seed -9223372036854775808",
    )

    expect run_command("plan.json -o out --seconds 15 --trials 1 {options}").exit_code == 0
  })
}

test "a loop is the saved log, with all that rings past its end laid over its start"
    with scenarios {
  with_tool(() => {
    // In the shortest loop, each ring goes round several times.
    (seconds, ring_seconds) = each((1, 3.0), (5, 1.0))
    var given = write_busy_plan(0.8)
    for edit bowl in given.bowls { bowl.ring_seconds = ring_seconds }
    write_file("busy.json", json.encode(given))
    expect run_command("busy.json -o out --seconds {seconds} --trials 4 --loop").exit_code == 0
    saved = saved_in("out")

    length = seconds * 48_000
    played = play(read_log(saved.log, given), 0.8, seconds)
    expect played[0].size > length + 48_000
    expect saved.sound.size == 44 + 4 * length and saved.sound.le32(40) == u32(4 * length)
    expect_sound(saved.sound, played.map(channel => {
      var looped = List.filled(length, 0.0)
      for at, value in channel { looped[at % length] += value }
      looped
    }))
  })
}

test "the same options give the same piece, and another seed gives another" with scenarios {
  with_tool(() => {
    options = "plan.json --seconds 10 --trials 2"
    expect run_command("{options} -o a") == run_command("{options} -o b")
    expect run_command("{options} -o c --seed 2").exit_code == 0
    expect saved_in("a") == saved_in("b") and saved_in("a").log != saved_in("c").log
  })
}

test "the kept set is the printed one, and running it gives the same sound and log" with scenarios {
  with_tool(() => {
    given = write_busy_plan(1.2)
    (takes, seed) = each((1, 1), (1, 2), (4, 1), (4, -9))
    printed = report_of("busy.json -o out --seconds 6 --trials 11 --takes {takes} --seed {seed}")
    listed =
      printed.lines().filter(line => line.contains(" cm ")).map(line => line.words().list()[0])
    kept = plan.parse(saved_in("out").chosen)
    bowls =
      given.bowls.map(bowl => marked(bowl, if listed.has(bowl.name) { :always } else { :never }))
    expect kept == Plan { ..given, bowls }

    saved_line = printed.lines().first_where(line => line.ends_with(", saved"))
    saved_seed = if saved_line is some(line) {
      line.words().list()[3].trim_suffix(":")
    } else {
      "{seed}"
    }

    again = report_of("out/chosen.json -o again --seconds 6 --seed {saved_seed}")
    expect again.lines()[2] == ""
    expect saved_in("again") == saved_in("out")
  })
}

test "a set is judged over four takes, and its saved take is heard again" with scenarios {
  with_tool(() => {
    write_plan(
      [
        "cracked 30 C4 never",
        "salad 26 G4 always",
        "soup 19 C5 always",
        "rice 15 D5 always",
        "lent_out 17 B4 never",
        "tea 14 E5 always",
        "noodle 22 A4 always",
      ],
      wish: "6",
    )

    four_takes = Report {
      bowls: 5,
      wish: "6",
      rate: "9.0",
      density: "66.7",
      harmony: "61.1",
      score: "47.2",
      heard: """
        Float these 5 of your 7 bowls:
          salad   26 cm  G4  6 chimes
          soup    19 cm  C5  4 chimes
          rice    15 cm  D5   1 chime
          tea     14 cm  E5  2 chimes
          noodle  22 cm  A4  7 chimes

        The intervals that met:
          major_second  7  not wanted
          minor_third   1
          major_third   2
        """,
      takes: """
        Take 1, seed 7: 14.0 chimes a minute, longest wait 8.6 s
        Take 2, seed 8: 10.0 chimes a minute, longest wait 13.0 s, saved
        Take 3, seed 9: 7.0 chimes a minute, longest wait 13.4 s
        Take 4, seed 10: 5.0 chimes a minute, longest wait 26.5 s
        """,
    }

    expect report_of("plan.json --out piece --seconds 60 --seed 7 --takes 4") == four_takes.text()

    // The same chimes are heard, but they're now scored by themselves.
    alone = Report {
      ..four_takes,
      rate: "10.0",
      density: "60.0",
      harmony: "30.0",
      score: "28.5",
      takes: none,
    }

    expect report_of("piece/chosen.json --out again --seconds 60 --seed 8") == alone.text()

    kept = saved_in("piece")
    expect saved_in("again") == kept

    expect run_command("piece/chosen.json --out piece --seconds 60") == CommandResult {
      exit_code: 2,
      stderr: "bowls: piece/chosen.json: the output would replace this file\n",
    }

    expect saved_in("piece") == kept
  })
}

test "silent takes count in the score, but aren't saved" with scenarios {
  with_tool(() => {
    write_plan(["salad 26 G4", "cracked 30 C4 never", "soup 19 C5 always"], wish: "1")

    expected = Report {
      bowls: 2,
      wish: "1",
      rate: "0.8",
      density: "80.0",
      harmony: "100.0",
      score: "80.0",
      heard: """
        Float these 2 of your 3 bowls:
          salad  26 cm  G4  2 chimes
          soup   19 cm  C5  2 chimes

        The intervals that met:
          fourth  2
        """,
      takes: """
        Take 1, seed 6: 0.0 chimes a minute, longest wait 60.0 s
        Take 2, seed 7: 0.0 chimes a minute, longest wait 60.0 s
        Take 3, seed 8: 0.0 chimes a minute, longest wait 60.0 s
        Take 4, seed 9: 2.0 chimes a minute, longest wait 42.9 s, saved
        Take 5, seed 10: 2.0 chimes a minute, longest wait 38.8 s
        """,
    }

    expect report_of("plan.json --out piece --seconds 60 --seed 6 --takes 5") == expected.text()
  })
}

test "a bowl that can't fit beside the always bowls is left out, and a tie saves the first take"
    with scenarios {
  with_tool(() => {
    write_plan(
      [
        "salad 26 G4 always",
        "soup 19 C5 always",
        "basin 100 C3",
        "rice 15 D5 always",
        "tea 14 E5 always",
        "noodle 22 A4 always",
      ],
      wish: "8",
    )

    expected = Report {
      bowls: 5,
      wish: "8",
      rate: "9.0",
      density: "88.9",
      harmony: "83.3",
      score: "77.8",
      heard: """
        Float these 5 of your 6 bowls:
          salad   26 cm  G4  3 chimes
          soup    19 cm  C5  4 chimes
          rice    15 cm  D5  7 chimes
          tea     14 cm  E5  2 chimes
          noodle  22 cm  A4  4 chimes

        The intervals that met:
          major_second  3  not wanted
          fourth        3
          fifth         4
        """,
      takes: """
        Take 1, seed 4: 10.0 chimes a minute, longest wait 11.5 s, saved
        Take 2, seed 5: 8.0 chimes a minute, longest wait 21.6 s
        """,
    }

    expect report_of("plan.json --out piece --seconds 60 --seed 4 --takes 2") == expected.text()
  })
}

test "--loop is in the help, and takes no value" with scenarios {
  with_tool(() => {
    expect report_of("--help").lines().any(line => line.words().first() == "--loop")
    expect run_command("plan.json -o out --loop=60").exit_code == 2
  })
}

// The start of a file's SHA-256.
fn fingerprint(file: [u8]) -> Text { codec.hex(sha256.sha256(file)[..8]) }

test "a piece's four files are known byte for byte, and --loop changes only the sound"
    with scenarios {
  with_tool(() => {
    write_plan(five_bowls)
    is_loop = each(false, true)
    option = if is_loop { " --loop" } else { "" }

    // The saved take's last chime is at 59.2 s, and rings past the end.
    _ = report_of("plan.json --out piece --seconds 60 --seed 7 --takes 4{option}")
    saved = saved_in("piece")
    expect (fingerprint(saved.sound) == "2d40cb91e12fb6c5") == not is_loop
    expect fingerprint(saved.log) == "0c6ceef8a3ea4fcf"
    expect fingerprint(saved.picture) == "8a92e3c6ff4c705f"
    expect fingerprint(saved.chosen) == "3ecad6c149817be3"
  })
}

test "a loop in which nothing chimes is reported, and isn't saved" with scenarios {
  with_tool(() => {
    write_plan(five_bowls)
    expect run_command("plan.json --out piece --loop --seconds 20 --seed 15")
      == CommandResult { exit_code: 1, stderr: "bowls: {search.NoPiece.silence.message}\n" }
    for name in ["chimes.wav", "contacts.csv", "pool.svg", "chosen.json"] {
      expect read_file_bytes("piece/{name}") is none
    }
  })
}

test "a loop's report is the usual one, and then its own take's longest wait" with scenarios {
  with_tool(() => {
    write_plan(five_bowls)
    (seed, usual, loop_wait) =
      each((20, five_bowls_seed_20, "15.8"), (2, five_bowls_seed_2, "17.6"))
    command = "plan.json --out piece --seconds 60 --seed {seed}"
    expect report_of(command) == usual.text()
    expect report_of("{command} --loop") == Report { ..usual, loop_wait }.text()
  })
}

test "a loop with a single collision waits for all of its seconds" with scenarios {
  with_tool(() => {
    write_plan(five_bowls)
    expect report_of("plan.json --out piece --seconds 60 --seed 15 --loop")
      == Report { ..five_bowls_seed_15, loop_wait: "60.0" }.text()
  })
}

test "a loop's wait comes after the takes' own, and the loop is heard again" with scenarios {
  with_tool(() => {
    write_plan(five_bowls)
    looped = Report { ..five_bowls_three_takes, loop_wait: "9.5" }
    expect report_of("plan.json --out piece --seconds 60 --seed 39 --takes 3 --loop")
      == looped.text()

    // The same loop is heard, but its take is now scored by itself.
    alone = Report { ..looped, harmony: "75.0", score: "50.8", takes: none }
    expect report_of("piece/chosen.json --out again --seconds 60 --seed 40 --loop") == alone.text()
    expect saved_in("again") == saved_in("piece")
  })
}

test "a wish can be in tenths, or have a point or an exponent, and chosen.json keeps it"
    with scenarios {
  with_tool(() => {
    (written, printed, density, score) = each(
      ("45", "45", "20.0", "13.3"),
      ("45.0", "45", "20.0", "13.3"),
      ("4.5e1", "45", "20.0", "13.3"),
      ("2.5", "2.5", "27.8", "18.5"),
    )

    write_plan(five_bowls, wish: written)
    expected = Report { ..five_bowls_seed_2, wish: printed, density, score }
    expect report_of("plan.json --out piece --seconds 60 --seed 2") == expected.text()
    expect saved_in("piece").chosen.contains("\"chimes_per_minute\": {written}\n")
  })
}

test "a wish in tenths is scored over all of the takes" with scenarios {
  with_tool(() => {
    write_plan(five_bowls, wish: "16.4")
    expected = Report { ..five_bowls_three_takes, wish: "16.4", density: "97.6", score: "91.5" }
    expect report_of("plan.json --out piece --seconds 60 --seed 39 --takes 3") == expected.text()
  })
}
