// Words the results for the artist.
import unicode
import ./harmony { Interval }
import ./meeting { Meeting }
import ./performance { Performance }
import ./piece { Piece }
import ./plan { Plan }
import ./score { Share }
import ./takes { longest_loop_wait }
import ./timing { Playback, Seconds, sample_rate }
import ./trial { Trial }

pub fn summary(plan: Plan, piece: Piece, seconds: Seconds, playback: Playback) -> Text
    uses nothing {
  // Only a loop is given a loop's wait, and it's the saved take's.
  claim (longest_loop_wait called) == (playback is :looped)
  claim before longest_loop_wait(log, length) { log == piece.performance.log and length == seconds }

  best = piece.performance
  winner = piece.trials[piece.best_trial]
  chimes = trial_rate(winner, seconds)
  wished = plan.wish.chimes_per_minute.shortest_text()
  text = """
    {trial_table(piece, seconds)}
    Trial {piece.best_trial + 1} is the best, with a score of {percent(winner.score.total)} out of 100.
    It chimes {chimes} times a minute, and you asked for {wished}.

    Float these {best.bowls.size} of your {plan.bowls.size} bowls:
    {bowl_table(best)}
    The intervals that met:
    {interval_table(plan, best)}
    {take_lines(piece, seconds)}
    """

  text.trim_end() + if playback is :looped { loop_line(best, seconds) } else { "" }
}

fn percent(share: Share) -> Text { (100.0 * F64(share) / F64(score.whole)).to_fixed(1) }

fn rate(chimes: Size, seconds: Int) -> Text { (F64(chimes) * 60.0 / F64(seconds)).to_fixed(1) }

fn in_seconds(samples: Int) -> Text { (F64(samples) / F64(sample_rate)).to_fixed(1) }

fn trial_rate(trial: Trial, seconds: Seconds) -> Text {
  rate(trial.score.chimes, seconds * trial.takes.size)
}

fn trial_table(piece: Piece, seconds: Seconds) -> Text {
  var rows: List<List<Text>> = [["trial", "bowls", "chimes/min", "density", "harmony", "score"]]
  for at, trial in piece.trials {
    rows.push([
      "{at + 1}",
      "{trial.selection.size()}",
      trial_rate(trial, seconds),
      percent(trial.score.density),
      percent(trial.score.harmony),
      percent(trial.score.total),
    ])
    if at == piece.best_trial { rows[at + 1].push("best") }
  }

  unicode.format_table(rows, [:right, :right, :right, :right, :right, :right])
}

fn bowl_table(best: Performance) -> Text {
  var rows = List<List<Text>>()
  for at, bowl in best.bowls {
    chimes = best.log.count(contact => contact.pair.first == at or contact.pair.second == at)
    rows.push([
      "",
      bowl.name,
      "{bowl.diameter_cm} cm",
      "{bowl.pitch}",
      chimes.with_noun("chime", "chimes"),
    ])
  }

  unicode.format_table(rows, [:left, :left, :right, :left, :right])
}

fn interval_table(plan: Plan, best: Performance) -> Text {
  met = best.log.map(contact => Meeting.of(contact, best.bowls).interval())
  var rows = List<List<Text>>()
  for interval in Interval.all {
    count = met.count(each => each == interval)
    if count == 0 { continue }
    var row: List<Text> = ["", interval.name, "{count}"]
    if not plan.wish.wants(interval) { row.push("not wanted") }
    rows.push(row)
  }

  unicode.format_table(rows, [:left, :left, :right])
}

// A single take needs no list.
fn take_lines(piece: Piece, seconds: Seconds) -> Text {
  takes = piece.trials[piece.best_trial].takes
  if takes.size < 2 { return "" }

  var lines = ""
  for at, each in takes {
    wait = in_seconds(each.longest_wait)
    lines.add("Take {at + 1}, seed {each.seed}: {rate(each.chimes, seconds)} chimes a minute")
    lines.add(", longest wait {wait} s{if at == piece.saved_take { ", saved" } else { "" }}\n")
  }

  lines
}

fn loop_line(best: Performance, seconds: Seconds) -> Text {
  "\n\nThe loop's longest wait is {in_seconds(longest_loop_wait(best.log, seconds))} s."
}
