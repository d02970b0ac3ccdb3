// The report, the sound and the picture all agree with the saved log.
import csv
import server/scenarios { run_command }
import ../main { saved_in, with_tool }
import ../plan
import ../samples { channel_of, small_plan, strength }
import ./plain_model { earned_by, expect_sound, number_in, play, read_log, write_busy_plan }

test "the saved sound has the logged chimes, and nothing else" with scenarios {
  with_tool(() => {
    expect run_command("plan.json -o out --seconds 30 --trials 4").exit_code == 0
    saved = saved_in("out")
    sound = channel_of(saved.sound, 0)
    rows = csv.rows(saved.log, ',')[1..]
    starts = rows.map(row => row[0].to_int() else panic("a sample is a number"))

    // No bowl in this plan rings for longer than 0.64 s.
    for at, value in sound {
      if value != 0.0 { expect starts.any(start => start <= at < start + 30_720) }
    }

    var heard_alone = 0
    for at, start in starts {
      if starts.count(other => start - 30_720 < other < start + 2400) > 1 { continue }
      heard_alone += 1
      expect sound[start] != 0.0
      for bowl in plan.parse(small_plan).bowls {
        is_heard = strength(sound[start..start + 2400], bowl.pitch.hertz()) > 100.0
        expect is_heard == (bowl.name == rows[at][2] or bowl.name == rows[at][4])
      }
    }

    expect heard_alone >= 3
  })
}

test "the saved sound is the saved log, played with each chime on its own side" with scenarios {
  with_tool(() => {
    width = each(0.8, 1.2)
    given = write_busy_plan(width)
    expect run_command("busy.json -o out --seconds 15 --trials 4").exit_code == 0
    saved = saved_in("out")
    log = read_log(saved.log, given)
    expect log.all(chime => chime.bowls.size == 2)
    expect log.any(chime => chime.x < -width / 8.0) and log.any(chime => chime.x > width / 8.0)

    expect_sound(saved.sound, play(log, width, 15))
  })
}

test "the trials and the choice are printed" with scenarios {
  with_tool(() => {
    result = run_command("plan.json -o out --seconds 20 --trials 3")
    expect result.exit_code == 0 and result.stderr == ""
    expect result.stdout.lines()[1..5].map(line => line.first_bytes(5).trim())
      == ["1", "2", "3", ""]
    expect result.stdout.contains(" of your 4 bowls:")
  })
}

test "the printed choice and the picture are those of the saved log" with scenarios {
  with_tool(() => {
    given = write_busy_plan(1.2)
    printed = run_command("busy.json -o out --seconds 6 --trials 11 --seed {each(1..4)}").stdout
    saved = saved_in("out")
    log = read_log(saved.log, given)

    // No trial's score is above the one that the saved log earns, and the best one's is the same.
    trials = printed.lines()[1..12].map(line => line.words().list())
    best = trials.filter(trial => trial.has("best"))
    expect best.size == 1 and number_in(best[0][5]).is_near(earned_by(log, 20.0), 0.051)
    expect trials.all(trial => number_in(trial[5]) <= number_in(best[0][5]))

    // The bowls to float are hers, once each, and they account for all of the log.
    listed = printed.lines().filter(line => line.contains(" cm ")).map(line => line.words().list())
    expect "{listed.size}" == best[0][1] and Set.of(listed.map(row => row[0])).size == listed.size
    expect listed.sum(row => number_in(row[4])) == F64(2 * log.size)
    for row in listed {
      bowl = given.bowls.first_where(each => each.name == row[0]) else panic("she owns it")
      expect row[4] == "{log.count(chime => chime.bowls.has(bowl))}"
    }

    // The picture has 600 pixels to a meter.
    expect saved.picture.count("<circle cx='") == log.size
    for chime in log {
      (x, y) = (400.0 + 600.0 * chime.x, 400.0 - 600.0 * chime.y)
      expect saved.picture.contains("<circle cx='{x.to_fixed(1)}' cy='{y.to_fixed(1)}'")
    }
  })
}
