// What --loop does to the sound and the report.
import json
import server/scenarios { CommandResult, read_file_bytes, run_command, write_file }
import ../main { five_bowls, report_of, saved_in, with_tool, write_plan }
import ../search
import ./known_reports {
  Report, five_bowls_seed_15, five_bowls_seed_2, five_bowls_seed_20, five_bowls_three_takes,
}
import ./plain_model { expect_sound, play, read_log, write_busy_plan }

test "--loop is in the help, and takes no value" with scenarios {
  with_tool(() => {
    expect report_of("--help").lines().any(line => line.words().first() == "--loop")
    expect run_command("plan.json -o out --loop=60").exit_code == 2
  })
}

test "a loop is the saved log, with all that rings past its end laid over its start"
    with scenarios {
  with_tool(() => {
    // In the shortest loop, each ring goes round several times.
    (seconds, ring_seconds) = each((1, 3.0), (5, 1.0))
    var given = write_busy_plan(0.8)
    for edit bowl in given.bowls { bowl.ring_seconds = ring_seconds }
    write_file("busy.json", json.encode(given))
    expect run_command("busy.json -o out --seconds {seconds} --trials 4 --loop").exit_code == 0
    saved = saved_in("out")

    length = seconds * 48_000
    played = play(read_log(saved.log, given), 0.8, seconds)
    expect played[0].size > length + 48_000
    expect saved.sound.size == 44 + 4 * length and saved.sound.le32(40) == u32(4 * length)
    expect_sound(saved.sound, played.map(channel => {
      var looped = List.filled(length, 0.0)
      for at, value in channel { looped[at % length] += value }
      looped
    }))
  })
}

test "a loop's report is the usual one, and then its own take's longest wait" with scenarios {
  with_tool(() => {
    write_plan(five_bowls)
    (seed, usual, loop_wait) =
      each((20, five_bowls_seed_20, "15.8"), (2, five_bowls_seed_2, "17.6"))
    command = "plan.json --out piece --seconds 60 --seed {seed}"
    expect report_of(command) == usual.text()
    expect report_of("{command} --loop") == Report { ..usual, loop_wait }.text()
  })
}

test "a loop with a single collision waits for all of its seconds" with scenarios {
  with_tool(() => {
    write_plan(five_bowls)
    expect report_of("plan.json --out piece --seconds 60 --seed 15 --loop")
      == Report { ..five_bowls_seed_15, loop_wait: "60.0" }.text()
  })
}

test "a loop's wait comes after the takes' own, and the loop is heard again" with scenarios {
  with_tool(() => {
    write_plan(five_bowls)
    looped = Report { ..five_bowls_three_takes, loop_wait: "9.5" }
    expect report_of("plan.json --out piece --seconds 60 --seed 39 --takes 3 --loop")
      == looped.text()

    // The same loop is heard, but its take is now scored by itself.
    alone = Report { ..looped, harmony: "75.0", score: "50.8", takes: none }
    expect report_of("piece/chosen.json --out again --seconds 60 --seed 40 --loop") == alone.text()
    expect saved_in("again") == saved_in("piece")
  })
}

test "a loop in which nothing chimes is reported, and isn't saved" with scenarios {
  with_tool(() => {
    write_plan(five_bowls)
    expect run_command("plan.json --out piece --loop --seconds 20 --seed 15")
      == CommandResult { exit_code: 1, stderr: "bowls: {search.NoPiece.silence.message}\n" }
    for name in ["chimes.wav", "contacts.csv", "pool.svg", "chosen.json"] {
      expect read_file_bytes("piece/{name}") is none
    }
  })
}
