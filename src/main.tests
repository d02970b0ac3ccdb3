// Helpers for the tests in end_to_end/, which has a file for each subject. Those tests run the real
// main on a simulated machine.
import server/scenarios { read_file, read_file_bytes, run_command, write_file }
import ./samples { small_plan }

pub fn with_tool(scene: fn()) {
  scenarios.run(
    main,
    autostart: false,
    files: [
      ("plan.json", small_plan),
      ("no_tea.json", small_plan.replace(`"A#5"`, `"A#5", "float": "never"`)),
      ("empty.json", "\{}"),
    ],
    scene,
  )
}

const brisk_pump = `{"x_m": 0, "y_m": -0.55, "heading_degrees": 10, "speed_cm_s": 25}`

// Writes plan.json, with a 1.5 m pool. A bowl is given as "salad 26 G4", and may end with its mark.
// `wish` is the chimes a minute. It and each pump are JSON.
pub fn write_plan(bowls: [Str], wish: Str = "10", pumps: [Str] = [brisk_pump]) {
  listed = bowls.map(bowl => {
    words = bowl.words().list()
    mark = if words.get(3) is some(word) { ", \"float\": \"{word}\"" } else { "" }
    "\{\"name\": \"{words[0]}\", \"diameter_cm\": {words[1]}, \"pitch\": \"{words[2]}\"{mark}}"
  })

  write_file(
    "plan.json",
    """
      \{
        "pool": \{
          "diameter_m": 1.5,
          "pumps": [{pumps.join(", ")}]
        },
        "wish": \{"chimes_per_minute": {wish}},
        "bowls": [{listed.join(", ")}]
      }
      """,
  )
}

// Their marks leave one selection to try.
pub const five_bowls: [Str] = [
  "salad 26 G4 always",
  "soup 19 C5 always",
  "rice 15 D5 always",
  "tea 14 E5 always",
  "noodle 22 A4 always",
]

// Writes still.json, which is the small plan with its pump stopped.
pub fn write_still_plan() {
  write_file("still.json", small_plan.replace(`"speed_cm_s": 30`, `"speed_cm_s": 0`))
}

// Runs a command that has to succeed, and returns what it printed.
pub fn report_of(command: Str) -> Text {
  result = run_command(command)
  expect result.exit_code == 0 and result.stderr == ""
  result.stdout
}

// The four files of a piece.
pub data Saved { sound: List<u8>, log: Text, picture: Text, chosen: Text }

// Reads a piece back. The test fails if any of its files is missing.
pub fn saved_in(folder: Str) -> Saved {
  Saved {
    sound: read_file_bytes("{folder}/chimes.wav") else panic("the sound was saved"),
    log: read_file("{folder}/contacts.csv") else panic("the log was saved"),
    picture: read_file("{folder}/pool.svg") else panic("the picture was saved"),
    chosen: read_file("{folder}/chosen.json") else panic("the chosen set was saved"),
  }
}
