// Whole reports, in parts. A test can then check every byte of one, and spell out only the parts
// that it's about.

// The report on a plan whose marks leave one selection to try. `heard` is the tables of the saved
// take's bowls and intervals.
pub data Report {
  bowls: Int,
  wish: Text,
  rate: Text,
  density: Text,
  harmony: Text,
  score: Text,
  heard: Text,
  takes: Text? = none,
  loop_wait: Text? = none,
}

pub fn Report.text(self) -> Text {
  figures = "{@rate.pad_start(10)}  {@density.pad_start(7)}  {@harmony.pad_start(7)}"
  var text = """
    trial  bowls  chimes/min  density  harmony  score
        1      {@bowls}  {figures}  {@score.pad_start(5)}  best

    Trial 1 is the best, with a score of {@score} out of 100.
    It chimes {@rate} times a minute, and you asked for {@wish}.

    {@heard}

    """

  if @takes is some(lines) { text.add("\n{lines}\n") }
  if @loop_wait is some(wait) { text.add("\nThe loop's longest wait is {wait} s.\n") }
  text
}

// The rest of this file is what main.tests's five bowls give with `--seconds 60`.

pub const five_bowls_seed_2 = Report {
  bowls: 5,
  wish: "10",
  rate: "9.0",
  density: "90.0",
  harmony: "55.6",
  score: "60.0",
  heard: """
    Float these 5 of your 5 bowls:
      salad   26 cm  G4  8 chimes
      soup    19 cm  C5  3 chimes
      rice    15 cm  D5  2 chimes
      tea     14 cm  E5   1 chime
      noodle  22 cm  A4  4 chimes

    The intervals that met:
      major_second  4  not wanted
      major_third   1
      fourth        2
      fifth         2
    """,
}

// This take has a single collision.
pub const five_bowls_seed_15 = Report {
  bowls: 5,
  wish: "10",
  rate: "1.0",
  density: "10.0",
  harmony: "100.0",
  score: "10.0",
  heard: """
    Float these 5 of your 5 bowls:
      salad   26 cm  G4   1 chime
      soup    19 cm  C5  0 chimes
      rice    15 cm  D5   1 chime
      tea     14 cm  E5  0 chimes
      noodle  22 cm  A4  0 chimes

    The intervals that met:
      fifth  1
    """,
}

pub const five_bowls_seed_20 = Report {
  bowls: 5,
  wish: "10",
  rate: "15.0",
  density: "66.7",
  harmony: "33.3",
  score: "33.3",
  heard: """
    Float these 5 of your 5 bowls:
      salad   26 cm  G4  4 chimes
      soup    19 cm  C5  8 chimes
      rice    15 cm  D5  8 chimes
      tea     14 cm  E5  2 chimes
      noodle  22 cm  A4  8 chimes

    The intervals that met:
      major_second  10  not wanted
      minor_third    2
      major_third    1
      fourth         2
    """,
}

// With `--seed 39 --takes 3`.
pub const five_bowls_three_takes = Report {
  bowls: 5,
  wish: "10",
  rate: "16.0",
  density: "62.5",
  harmony: "91.7",
  score: "58.6",
  heard: """
    Float these 5 of your 5 bowls:
      salad   26 cm  G4  12 chimes
      soup    19 cm  C5    1 chime
      rice    15 cm  D5   6 chimes
      tea     14 cm  E5   7 chimes
      noodle  22 cm  A4   6 chimes

    The intervals that met:
      major_second  4  not wanted
      minor_third   1
      fourth        2
      fifth         3
      major_sixth   6
    """,
  takes: """
    Take 1, seed 39: 18.0 chimes a minute, longest wait 9.7 s
    Take 2, seed 40: 16.0 chimes a minute, longest wait 9.4 s, saved
    Take 3, seed 41: 14.0 chimes a minute, longest wait 12.9 s
    """,
}
