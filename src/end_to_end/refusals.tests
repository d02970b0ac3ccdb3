// Runs that give no piece, with their messages and exit codes.
import server/scenarios { CommandResult, run_command, write_file }
import ../main { five_bowls, with_tool, write_plan, write_still_plan }
import ../samples { small_plan }
import ../search

test "a plan that's missing or wrong is refused" with scenarios {
  with_tool(() => {
    expect run_command("lost.json -o out")
      == CommandResult { exit_code: 2, stderr: "bowls: lost.json: no such file or folder\n" }
    expect run_command("empty.json -o out")
      == CommandResult { exit_code: 2, stderr: "bowls: empty.json: line 1: pool: is needed\n" }
  })
}

test "an unknown field is refused with its line, its place and any likely spelling" with scenarios {
  with_tool(() => {
    write_file(
      "deep.json",
      """
        \{
          "pool": \{"diameter_m": 1.5, "depth": 0.3, "pumps": []},
          "wish": \{"chimes_per_minute": 10},
          "bowls": []
        }
        """,
    )
    expect run_command("deep.json --out piece") == CommandResult {
      exit_code: 2,
      stderr: "bowls: deep.json: line 2: pool.depth: isn't allowed here\n",
    }

    write_file("typo.json", small_plan.replace("pitch", "pich"))
    expect run_command("typo.json --out piece") == CommandResult {
      exit_code: 2,
      stderr: "bowls: typo.json: line 8: bowls[0].pich: isn't allowed here. Did you mean pitch?\n",
    }
  })
}

test "two bowls whose names differ only in their spaces are refused" with scenarios {
  with_tool(() => {
    write_file("plan.json", small_plan.replace("salad", "tea 1").replace(`"tea"`, `"tea  1"`))
    expect run_command("plan.json --out piece") == CommandResult {
      exit_code: 2,
      stderr: "bowls: plan.json: bowls[3]: \"tea 1\" is listed twice\n",
    }
  })
}

test "a pump that's outside the pool is refused" with scenarios {
  with_tool(() => {
    outside = `{"x_m": 0, "y_m": -0.76, "heading_degrees": 10, "speed_cm_s": 25}`
    write_plan(["salad 26 G4", "soup 19 C5"], pumps: [outside])
    expect run_command("plan.json --out piece") == CommandResult {
      exit_code: 2,
      stderr: "bowls: plan.json: pool.pumps[0]: is outside the pool\n",
    }
  })
}

test "a mark with another word is refused" with scenarios {
  with_tool(() => {
    write_plan(["salad 26 G4 sometimes", "soup 19 C5", "tea 14 E5"], wish: "6")
    result = run_command("plan.json --out piece")
    expect result.exit_code == 2 and result.stdout == ""
    expect result.stderr.starts_with("bowls: plan.json: line 7: bowls[0].float: ")
  })
}

test "a wish that's finer than a tenth, or is out of range, is refused" with scenarios {
  with_tool(() => {
    (written, reason) = each(
      ("2.55", "must be a whole number of tenths, from 1 to 100000"),
      ("0.9", "must be 1 to 100000"),
    )

    write_plan(five_bowls, wish: written)
    expect run_command("plan.json --out piece --seconds 60 --seed 2") == CommandResult {
      exit_code: 2,
      stderr: "bowls: plan.json: line 6: wish.chimes_per_minute: {reason}\n",
    }
  })
}

test "there can be 1 to 100 takes, if the last one's seed isn't too large" with scenarios {
  with_tool(() => {
    (options, error) = each(
      ("--takes 0", "--takes must be 1 to 100"),
      ("--takes 101", "--takes must be 1 to 100"),
      ("--takes 2 --seed 9223372036854775807", "--seed is too large for that many takes"),
      ("--takes 100 --seed 9223372036854775709", "--seed is too large for that many takes"),
    )

    expect run_command("plan.json -o out {options}")
      == CommandResult { exit_code: 2, stderr: "bowls: {error} (see --help)\n" }
  })
}

test "marks that allow no selection are reported" with scenarios {
  with_tool(() => {
    write_plan(["basin 100 C3 always", "tub 40 G3 always", "soup 19 C5", "tea 14 E5"], wish: "6")
    expect run_command("plan.json --out piece") == CommandResult {
      exit_code: 1,
      stderr: "bowls: the bowls that are marked always cover more than half of the pool\n",
    }

    write_plan(["salad 26 G4 never", "soup 19 C5", "tea 14 E5 never"], wish: "6")
    expect run_command("plan.json --out piece") == CommandResult {
      exit_code: 1,
      stderr: "bowls: it takes two bowls that together cover no more than half of the pool\n",
    }
  })
}

test "a torrent is reported after crowded always bowls, and before too few bowls" with scenarios {
  with_tool(() => {
    strongest = `{"x_m": 0, "y_m": -0.55, "heading_degrees": 0, "speed_cm_s": 100}`
    pumps = [strongest; 4]

    write_plan(["basin 100 C3 always", "tub 40 G3 always"], pumps: pumps)
    expect run_command("plan.json --out piece") == CommandResult {
      exit_code: 1,
      stderr: "bowls: the bowls that are marked always cover more than half of the pool\n",
    }

    write_plan(["salad 26 G4"], pumps: pumps)
    expect run_command("plan.json --out piece") == CommandResult {
      exit_code: 1,
      stderr: "bowls: together the pumps drive the water at over 200 cm/s, which is too fast to simulate\n",
    }
  })
}

test "a pool where nothing chimes is reported" with scenarios {
  with_tool(() => {
    write_still_plan()
    expect run_command("still.json -o out --seconds 2")
      == CommandResult { exit_code: 1, stderr: "bowls: {search.NoPiece.silence.message}\n" }
  })
}
