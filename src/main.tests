// These tests run the real main on a simulated machine.
import server/scenarios { CommandResult, run_command, write_file }
import ./samples { small_plan }

fn with_tool(scene: fn()) {
  scenarios.run(
    main,
    autostart: false,
    files: [("plan.json", small_plan), ("empty.json", "\{}")],
    scene,
  )
}

test "the trials and the choice are printed" with scenarios {
  with_tool(() => {
    result = run_command("plan.json --seconds 20 --trials 3")
    expect result.exit_code == 0 and result.stderr == ""
    expect result.stdout.lines()[1..5].map(line => line.first_bytes(5).trim())
      == ["1", "2", "3", ""]
    expect result.stdout.contains(" of your 4 bowls:")
  })
}

test "a pool where nothing chimes is reported" with scenarios {
  with_tool(() => {
    write_file("still.json", small_plan.replace("30", "0"))
    expect run_command("still.json --seconds 2")
      == CommandResult { exit_code: 1, stderr: "bowls: {search.NoPiece.silence.message}\n" }
  })
}

test "a plan that's missing or wrong is refused" with scenarios {
  with_tool(() => {
    expect run_command("lost.json")
      == CommandResult { exit_code: 2, stderr: "bowls: lost.json: no such file or folder\n" }
    expect run_command("empty.json")
      == CommandResult { exit_code: 2, stderr: "bowls: empty.json: line 1: pool: is needed\n" }
  })
}
