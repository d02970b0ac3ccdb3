// Saves a piece in the folder that the artist named.
import io
import ./contact_log
import ./mix { Mix }
import ./picture
import ./performance { Performance }
import ./plan { Plan }
import ./timing { Playback, Seconds }
import ./wav

const sound_name = "chimes.wav"
const picture_name = "pool.svg"
const chosen_name = "chosen.json"
const log_name = "contacts.csv"

// In the order that they're put in place.
const names: List<Text> = [sound_name, picture_name, chosen_name, log_name]

// The new files wait in this folder until all four are whole.
const drafts_name = ".bowls-drafts"

pub fn would_replace(folder: Path, file: Path) -> Bool {
  names.any(name => io.is_same_file(file, "{folder}/{name}")) or is_among_drafts(folder, file)
}

fn is_among_drafts(folder: Path, file: Path) -> Bool {
  io.is_within(file, "{folder}/{drafts_name}") catch e {
    // A pipe or a removed file can be read through /dev/fd, but it isn't in any folder.
    _ = io.real_path(file) catch io.Error { reason: :missing, .. } { return false }
    fail e
  }
}

// `chosen` is the text of her plan, with the performance's bowls marked.
pub fn save(
  folder: Path,
  plan: Plan,
  performance: Performance,
  seconds: Seconds,
  playback: Playback,
  chosen: Str,
) {
  // The sound is mixed from this performance, in a pool of the plan's size.
  claim before Mix.new(mixed_bowls, mixed_log, radius, length, mixed_playback) {
    identical(mixed_bowls, performance.bowls)
      and mixed_log == performance.log
      and identical(radius, plan.pool.diameter_m / 2.0)
      and length == seconds
      and mixed_playback == playback
  }

  claim before wav.write(sound, _) { last Mix.new returned made and identical(sound, made) }

  // The log and the picture are of the same performance.
  claim before contact_log.write(logged_bowls, logged, _) {
    identical(logged_bowls, performance.bowls) and logged == performance.log
  }

  claim before picture.draw(drawn_plan, drawn, length) {
    identical(drawn_plan, plan) and identical(drawn, performance) and length == seconds
  }

  // The old log isn't removed until the new piece has been made, and no power cut brings it back.
  claim before io.remove(_, is_durable) {
    is_durable and wav.write returned _ and picture.draw returned _ and contact_log.write returned _
  }

  Performance { bowls, log } = performance
  mix = Mix.new(bowls, log, plan.pool.radius(), seconds, playback)

  _lock = io.Folder.open_to_edit(folder).lock()
  for name in names { check_replaceable("{folder}/{name}") }

  // A run that was killed may have left its drafts.
  drafts: Path = "{folder}/{drafts_name}"
  io.remove_tree(drafts, durable: false)
  io.make_folders(drafts)
  {
    drawing = picture.draw(plan, performance, seconds).text()
    io.stage_with("{folder}/{sound_name}", "{drafts}/{sound_name}", add => wav.write(mix, add))
    io.stage("{folder}/{picture_name}", drawing, "{drafts}/{picture_name}")
    io.stage("{folder}/{chosen_name}", chosen, "{drafts}/{chosen_name}")
    io.stage_with("{folder}/{log_name}", "{drafts}/{log_name}", add => {
      contact_log.write(bowls, log, add)
    })

    // The old log goes first and the new one comes last. So however a run ends, and whatever runs
    // beside it, a log is never left with another piece's sound or set.
    io.remove("{folder}/{log_name}")
    for name in names { io.rename("{drafts}/{name}", "{folder}/{name}") }
  } catch e {
    io.remove_tree(drafts, durable: false) catch _ {}  // The first failure is the one to report.
    fail e
  }

  io.remove_tree(drafts, durable: false)
}

// Fails for a folder or a read-only file. A rename would replace one that's read-only.
fn check_replaceable(path: Path) {
  if io.exists(path) { _ = io.open_to_write(path, create: false) }
}
