// The same plan and options always give the same piece, and here some are known byte for byte.
import codec
import sha256
import server/scenarios { run_command, write_file }
import ../main { five_bowls, report_of, saved_in, with_tool, write_plan }

// The start of a file's SHA-256.
fn fingerprint(file: [u8]) -> Text { codec.hex(sha256.sha256(file)[..8]) }

test "the same options give the same piece, and another seed gives another" with scenarios {
  with_tool(() => {
    options = "plan.json --seconds 10 --trials 2"
    expect run_command("{options} -o a") == run_command("{options} -o b")
    expect run_command("{options} -o c --seed 2").exit_code == 0
    expect saved_in("a") == saved_in("b") and saved_in("a").log != saved_in("c").log
  })
}

test "a piece's four files are known byte for byte, and --loop changes only the sound"
    with scenarios {
  with_tool(() => {
    write_plan(five_bowls)
    is_loop = each(false, true)
    option = if is_loop { " --loop" } else { "" }

    // The saved take's last chime is at 59.2 s, and rings past the end.
    _ = report_of("plan.json --out piece --seconds 60 --seed 7 --takes 4{option}")
    saved = saved_in("piece")
    expect (fingerprint(saved.sound) == "2d40cb91e12fb6c5") == not is_loop
    expect fingerprint(saved.log) == "0c6ceef8a3ea4fcf"
    expect fingerprint(saved.picture) == "8a92e3c6ff4c705f"
    expect fingerprint(saved.chosen) == "3ecad6c149817be3"
  })
}

const kitchen: [u8] = embed "../../examples/kitchen.json"

// README.md shows this plan and its report.
test "a search with the usual options gives its known piece" with scenarios {
  with_tool(() => {
    write_file("plan.json", kitchen)
    expect report_of("plan.json --out piece") == """
      trial  bowls  chimes/min  density  harmony  score
          1      2         0.5     16.7    100.0   16.7
          2      3         3.5     85.7     42.9   49.0
          3      4         3.0    100.0     83.3   87.5  best
          4      3         3.0    100.0     33.3   50.0
          5      2         0.5     16.7      0.0    4.2
          6      3         1.0     33.3      0.0    8.3
          7      2         0.5     16.7      0.0    4.2

      Trial 3 is the best, with a score of 87.5 out of 100.
      It chimes 3.0 times a minute, and you asked for 3.

      Float these 4 of your 4 bowls:
        salad  26 cm  G4      2 chimes
        soup   19 cm  C5      6 chimes
        rice   15 cm  D#5-12   1 chime
        tea    14 cm  E5      3 chimes

      The intervals that met:
        minor_third  1  not wanted
        major_third  3
        fourth       2

      """

    saved = saved_in("piece")
    expect fingerprint(saved.sound) == "6f0709fd4e341e0d"
    expect fingerprint(saved.log) == "18f8a74db4965502"
    expect fingerprint(saved.picture) == "a62589c0ae1f11b6"
    expect fingerprint(saved.chosen) == "aff58a2749d826b9"
  })
}

test "bowls that are out of tune, in unison or octaves apart give their known piece"
    with scenarios {
  with_tool(() => {
    write_plan([
      "salad 26.5 C4 always",
      "soup 19 G4-35 always",
      "rice 15 E5 always",
      "tea 14 C6 always",
      "noodle 22 C4+9 always",
    ])

    expect report_of("plan.json --out piece --seconds 60 --seed 20") == """
      trial  bowls  chimes/min  density  harmony  score
          1      5        18.0     55.6     33.9   28.0  best

      Trial 1 is the best, with a score of 28.0 out of 100.
      It chimes 18.0 times a minute, and you asked for 10.

      Float these 5 of your 5 bowls:
        salad   26.5 cm  C4      6 chimes
        soup      19 cm  G4-35  10 chimes
        rice      15 cm  E5      7 chimes
        tea       14 cm  C6      3 chimes
        noodle    22 cm  C4+9   10 chimes

      The intervals that met:
        unison       6  not wanted
        major_third  1
        fourth       2
        fifth        3
        minor_sixth  1
        major_sixth  5

      """

    saved = saved_in("piece")
    expect fingerprint(saved.sound) == "9f3fbad8c40c9775"
    expect fingerprint(saved.log) == "5c011dfa0631b441"
    expect fingerprint(saved.picture) == "611f203c54efd930"
    expect fingerprint(saved.chosen) == "93ce0f07d0d751bc"
  })
}

test "three rounds of trials, with takes and a loop, give their known piece" with scenarios {
  with_tool(() => {
    write_file(
      "plan.json",
      """
        \{
          "pool": \{
            "diameter_m": 1.5,
            "pumps": [\{"x_m": 0, "y_m": -0.55, "heading_degrees": 10, "speed_cm_s": 25}]
          },
          "wish": \{"chimes_per_minute": 7.5},
          "bowls": [
            \{"name": "salad", "diameter_cm": 26, "pitch": "G4"},
            \{"name": "soup", "diameter_cm": 19, "pitch": "C5", "float": null},
            \{"name": "rice", "diameter_cm": 15, "pitch": "D5"},
            \{"name": "tea", "diameter_cm": 14, "pitch": "E5"},
            \{"name": "noodle", "diameter_cm": 22, "pitch": "A4"},
            \{"name": "cracked", "diameter_cm": 30, "pitch": "C4", "float": "never"},
            \{"name": "sauce", "diameter_cm": 10, "pitch": "G5"},
            \{"name": "sugar", "diameter_cm": 12, "pitch": "F#5"},
            \{"name": "fruit", "diameter_cm": 24, "pitch": "B4"}
          ]
        }
        """,
    )

    expect report_of("plan.json --out piece --seconds 60 --seed 3 --takes 2 --trials 18 --loop")
      == """
        trial  bowls  chimes/min  density  harmony  score
            1      2         0.0      0.0      0.0    0.0
            2      3         1.5     20.0    100.0   20.0
            3      3         4.5     60.0    100.0   60.0
            4      4         3.0     40.0     83.3   35.0
            5      5         7.5    100.0     80.0   85.0
            6      6        17.5     42.9     80.0   36.4
            7      7        17.0     44.1     79.4   37.3
            8      8        25.0     30.0     78.0   25.1
            9      5         8.5     88.2    100.0   88.2  best
           10      4         4.5     60.0    100.0   60.0
           11      2         0.0      0.0      0.0    0.0
           12      3         1.0     13.3    100.0   13.3
           13      3         3.5     46.7    100.0   46.7
           14      4         4.0     53.3    100.0   53.3
           15      3         2.5     33.3    100.0   33.3
           16      4         4.5     60.0    100.0   60.0
           17      6        22.5     33.3     62.2   23.9
           18      3         2.0     26.7    100.0   26.7

        Trial 9 is the best, with a score of 88.2 out of 100.
        It chimes 8.5 times a minute, and you asked for 7.5.

        Float these 5 of your 9 bowls:
          salad  26 cm  G4  5 chimes
          soup   19 cm  C5  2 chimes
          tea    14 cm  E5  2 chimes
          sauce  10 cm  G5   1 chime
          fruit  24 cm  B4  2 chimes

        The intervals that met:
          major_third  3
          fourth       1
          major_sixth  1
          octave       1

        Take 1, seed 3: 6.0 chimes a minute, longest wait 16.4 s, saved
        Take 2, seed 4: 11.0 chimes a minute, longest wait 18.5 s

        The loop's longest wait is 16.4 s.

        """

    saved = saved_in("piece")
    expect fingerprint(saved.sound) == "0e5fc9d978d3238f"
    expect fingerprint(saved.log) == "745f542c3a15995e"
    expect fingerprint(saved.picture) == "ae3f6a1e2141623b"
    expect fingerprint(saved.chosen) == "27f964faaa4c2116"
  })
}
