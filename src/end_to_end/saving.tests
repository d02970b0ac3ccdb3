// Where a piece is saved, and what's left there when a run goes wrong.
import server/scenarios { CommandResult, check_concurrent, read_file, run_command, write_file }
import ../main { Saved, five_bowls, report_of, saved_in, with_tool, write_plan, write_still_plan }
import ../samples { small_plan }

test "the output doesn't replace the plan" with scenarios {
  with_tool(() => {
    name = each("contacts.csv", "chimes.wav", "pool.svg", "chosen.json", ".bowls-drafts/plan.json")
    write_file(name, small_plan)
    expect run_command("{name} -o .") == CommandResult {
      exit_code: 2,
      stderr: "bowls: {name}: the output would replace this file\n",
    }

    expect read_file(name) == small_plan
  })
}

test "piece/. is the folder piece, and a plan that's in it still isn't replaced" with scenarios {
  with_tool(() => {
    write_plan(five_bowls)
    dotted = report_of("plan.json --out piece/. --seconds 60 --seed 20")
    expect dotted == report_of("plan.json --out plain --seconds 60 --seed 20")
    expect saved_in("piece") == saved_in("plain")
    expect run_command("piece/chosen.json --out piece/. --seconds 60") == CommandResult {
      exit_code: 2,
      stderr: "bowls: piece/chosen.json: the output would replace this file\n",
    }
  })
}

test "however a folder is written, it gets the same piece, and its own plan is refused"
    with scenarios {
  run_as_written()  // The shorter test of piece/. gets the damaged inputs.
  with_tool(() => {
    options = "--seconds 5 --trials 1"
    plain_report = report_of("plan.json --out plain {options}")
    plain = saved_in("plain")

    // Every ending of up to three steps that stay in the same place.
    steps = ["", "/", "/."]
    ending = each(steps) + each(steps) + each(steps)
    (start, folder) =
      each(("a", "a"), ("./a", "a"), ("a/.//b", "a/b"), ("plain/../a", "a"), (".", "."))
    out = "--out {start}{ending} {options}"

    // The first run makes the folder, and the second finds a piece there.
    expect report_of("plan.json {out}") == plain_report and saved_in(folder) == plain
    expect report_of("plan.json {out}") == plain_report and saved_in(folder) == plain
    expect run_command("{folder}/chosen.json {out}").stderr.ends_with("would replace this file\n")
  })
}

// These two differ in their sound, their log and their set.
const older_run = "plan.json -o out --seconds 5 --trials 1 --seed 1"
const newer_run = "no_tea.json -o out --seconds 5 --trials 1 --seed 2"

// A run that's cut short may leave out/ with no log, but a log is only ever beside its own piece.
fn has_no_log_or_one_of(pieces: [Saved]) -> Bool {
  read_file("out/contacts.csv") is none or pieces.has(saved_in("out"))
}

test "two runs into one folder leave the files of one of them" with scenarios {
  with_tool(() => check_concurrent(older_run, newer_run))
}

test "a run in which nothing chimes leaves the last piece alone" with scenarios {
  with_tool(() => {
    expect run_command(older_run).exit_code == 0
    older = saved_in("out")
    write_still_plan()
    expect run_command("still.json -o out --seconds 2").exit_code == 1
    expect saved_in("out") == older
  })
}

test "a run that finds the disk full leaves the last piece alone" with scenarios {
  with_tool(() => {
    expect run_command(older_run).exit_code == 0
    older = saved_in("out")

    scenarios.set_disk_fault(:full)
    expect run_command(newer_run).exit_code == 2
    scenarios.set_disk_fault(:ok)
    expect saved_in("out") == older
  })
}

test "a run that can't save leaves no log beside the wrong sound or set" with scenarios {
  with_tool(() => {
    expect run_command(newer_run).exit_code == 0
    newer = saved_in("out")
    expect run_command(older_run).exit_code == 0
    older = saved_in("out")

    scenarios.set_disk_fault(:error_after(each(0..20)), optional: true)
    exit_code = run_command(newer_run).exit_code
    scenarios.set_disk_fault(:ok)
    expect if exit_code == 0 {
      saved_in("out") == newer
    } else {
      exit_code == 2 and has_no_log_or_one_of([older, newer])
    }
  })
}

test "a kill or a power cut leaves no log beside the wrong sound or set" with scenarios {
  with_tool(() => {
    expect run_command(newer_run).exit_code == 0
    newer = saved_in("out")
    expect run_command(older_run).exit_code == 0
    older = saved_in("out")
    expect older.sound != newer.sound and older.log != newer.log and older.chosen != newer.chosen

    exit_code = simulate(() => run_command(newer_run).exit_code)
    scenarios.power_loss()
    expect if exit_code == 0 {
      saved_in("out") == newer
    } else {
      has_no_log_or_one_of([older, newer])
    }

    // Whatever was left, the next run replaces it.
    expect run_command(newer_run).exit_code == 0 and saved_in("out") == newer
  })
}
