// These tests run the real main on a simulated machine.
import server/scenarios { CommandResult, run_command }
import ./samples { small_plan }

fn with_tool(scene: fn()) {
  scenarios.run(
    main,
    autostart: false,
    files: [("plan.json", small_plan), ("empty.json", "\{}")],
    scene,
  )
}

test "the bowls are listed" with scenarios {
  with_tool(() => {
    expect run_command("plan.json").stdout == "rice E5\nsoup C5\nsalad G4\ntea A#5\n"
  })
}

test "a plan that's missing or wrong is refused" with scenarios {
  with_tool(() => {
    expect run_command("lost.json")
      == CommandResult { exit_code: 2, stderr: "bowls: lost.json: no such file or folder\n" }
    expect run_command("empty.json")
      == CommandResult { exit_code: 2, stderr: "bowls: empty.json: line 1: pool: is needed\n" }
  })
}
