// Words the results for the artist.
import unicode
import ./harmony { Interval }
import ./meeting { Meeting }
import ./performance { Performance }
import ./piece { Piece }
import ./plan { Plan }
import ./score { Share }
import ./takes { Take, longest_loop_wait }
import ./timing { Playback, Seconds, sample_rate }
import ./trial { Trial }

// The report is a list of sections, with a blank line between each and the next. Like each section,
// it has no newline at its end.
pub fn summary(plan: Plan, piece: Piece, seconds: Seconds, playback: Playback) -> Text
    uses nothing {
  // Only a loop is given a loop's wait, and it's the saved take's.
  claim (longest_loop_wait called) == (playback is :looped)
  claim before longest_loop_wait(log, length) { log == piece.performance.log and length == seconds }

  var sections: List<Text> = [
    trials_section(piece, seconds),
    verdict_section(plan, piece, seconds),
    bowls_section(plan, piece.performance),
    intervals_section(plan, piece.performance),
  ]

  takes = piece.trials[piece.best_trial].takes
  if takes.size > 1 {
    sections.push(takes_section(takes, piece.saved_take, seconds))
  }

  if playback is :looped { sections.push(loop_section(piece.performance, seconds)) }
  sections.join("\n\n")
}

fn trials_section(piece: Piece, seconds: Seconds) -> Text {
  var rows: List<List<Text>> = [["trial", "bowls", "chimes/min", "density", "harmony", "score"]]
  for at, trial in piece.trials {
    rows.push([
      "{at + 1}",
      "{trial.selection.size()}",
      trial_rate(trial, seconds),
      percent(trial.score.density),
      percent(trial.score.harmony),
      percent(trial.score.total),
    ])
    if at == piece.best_trial { rows[at + 1].push("best") }
  }

  table_of(rows, [:right, :right, :right, :right, :right, :right])
}

fn verdict_section(plan: Plan, piece: Piece, seconds: Seconds) -> Text {
  best = piece.trials[piece.best_trial]
  wished_rate = plan.wish.chimes_per_minute.shortest_text()
  """
    Trial {piece.best_trial + 1} is the best, with a score of {percent(best.score.total)} out of 100.
    It chimes {trial_rate(best, seconds)} times a minute, and you asked for {wished_rate}.
    """
}

fn bowls_section(plan: Plan, performance: Performance) -> Text {
  var rows = List<List<Text>>()
  for at, bowl in performance.bowls {
    chimes = performance.log.count(contact => contact.pair.first == at or contact.pair.second == at)
    rows.push([
      "",
      bowl.name,
      "{bowl.diameter_cm} cm",
      "{bowl.pitch}",
      chimes.with_noun("chime", "chimes"),
    ])
  }

  """
    Float these {performance.bowls.size} of your {plan.bowls.size} bowls:
    {table_of(rows, [:left, :left, :right, :left, :right])}
    """
}

fn intervals_section(plan: Plan, performance: Performance) -> Text {
  met = performance.log.map(contact => Meeting.of(contact, performance.bowls).interval())
  var rows = List<List<Text>>()
  for interval in Interval.all {
    count = met.count(each => each == interval)
    if count == 0 { continue }
    var row: List<Text> = ["", interval.name, "{count}"]
    if not plan.wish.wants(interval) { row.push("not wanted") }
    rows.push(row)
  }

  """
    The intervals that met:
    {table_of(rows, [:left, :left, :right])}
    """
}

fn takes_section(takes: [Take], saved_take: Size, seconds: Seconds) -> Text {
  var lines = List<Text>()
  for at, each in takes {
    var line = "Take {at + 1}, seed {each.seed}: {rate(each.chimes, seconds)} chimes a minute"
    line.add(", longest wait {in_seconds(each.longest_wait)} s")
    if at == saved_take { line.add(", saved") }
    lines.push(line)
  }

  lines.join("\n")
}

fn loop_section(performance: Performance, seconds: Seconds) -> Text {
  "The loop's longest wait is {in_seconds(longest_loop_wait(performance.log, seconds))} s."
}

fn table_of(rows: [List<Text>], alignments: [unicode.Align]) -> Text {
  unicode.format_table(rows, alignments).trim_suffix("\n")
}

fn percent(share: Share) -> Text { (100.0 * F64(share) / F64(score.whole)).to_fixed(1) }

fn rate(chimes: Size, seconds: Int) -> Text { (F64(chimes) * 60.0 / F64(seconds)).to_fixed(1) }

fn in_seconds(samples: Int) -> Text { (F64(samples) / F64(sample_rate)).to_fixed(1) }

fn trial_rate(trial: Trial, seconds: Seconds) -> Text {
  rate(trial.score.chimes, seconds * trial.takes.size)
}
