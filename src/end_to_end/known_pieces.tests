// The same plan and options always give the same piece.
import codec
import sha256
import server/scenarios { run_command }
import ../main { five_bowls, report_of, saved_in, with_tool, write_plan }

// The start of a file's SHA-256.
fn fingerprint(file: [u8]) -> Text { codec.hex(sha256.sha256(file)[..8]) }

test "the same options give the same piece, and another seed gives another" with scenarios {
  with_tool(() => {
    options = "plan.json --seconds 10 --trials 2"
    expect run_command("{options} -o a") == run_command("{options} -o b")
    expect run_command("{options} -o c --seed 2").exit_code == 0
    expect saved_in("a") == saved_in("b") and saved_in("a").log != saved_in("c").log
  })
}

test "a piece's four files are known byte for byte, and --loop changes only the sound"
    with scenarios {
  with_tool(() => {
    write_plan(five_bowls)
    is_loop = each(false, true)
    option = if is_loop { " --loop" } else { "" }

    // The saved take's last chime is at 59.2 s, and rings past the end.
    _ = report_of("plan.json --out piece --seconds 60 --seed 7 --takes 4{option}")
    saved = saved_in("piece")
    expect (fingerprint(saved.sound) == "2d40cb91e12fb6c5") == not is_loop
    expect fingerprint(saved.log) == "0c6ceef8a3ea4fcf"
    expect fingerprint(saved.picture) == "8a92e3c6ff4c705f"
    expect fingerprint(saved.chosen) == "3ecad6c149817be3"
  })
}
