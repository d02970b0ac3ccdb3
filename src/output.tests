import file_details
import system { FakeDisk }
import ./samples { bowl, contact, plan_with }

with Fs, Disk, FileInfo, FileControl = FakeDisk.new()

// Saves a piece whose only chime is at this sample, so that all four files depend on it.
fn save_chime_at(sample: Int) {
  given = plan_with([bowl("C4"), bowl("G4")])
  log = [contact(0, 1, sample)]
  io.make_folders("out")
  save("out", given, Performance { bowls: given.bowls, log }, 1, :once, "set {sample}")
}

test "however much room the disk has, a save replaces the whole piece or none of it" {
  save_chime_at(20_000)
  newer = Fs.files
  save_chime_at(0)
  older = Fs.files

  // The room runs out at the start, in the middle or at the very end of each file.
  sizes = [sound_name, picture_name, chosen_name, log_name].map(name => newer["out/{name}"].size)
  full_files = each(0..=4)
  spare = if full_files < 4 { each(0, sizes[full_files] / 2, sizes[full_files] - 1) } else { 0 }
  Fs.free_bytes = sizes[..full_files].sum() + spare
  save_chime_at(20_000) catch io.Error { reason: :full, .. } {
    expect full_files < 4 and Fs.files == older
    return
  }

  expect Fs.files == newer
}

test "if a file is read-only or is a folder, a save replaces none of the piece" {
  save_chime_at(0)
  name = each(sound_name, picture_name, chosen_name, log_name)
  if each(false, true) {
    file_details.set_metadata(io.open_to_write("out/{name}"), mode: 0o444)
  } else {
    io.remove("out/{name}")
    io.make_folders("out/{name}")
  }

  older = Fs.files
  expect save_chime_at(20_000) fails io.Error { reason: :denied | :is_folder, .. }
  expect Fs.files == older
}

fn saved() -> List<List<u8>?> { names.map(name => Fs.files.get("out/{name}")) }

test "whichever change fails or loses power, a log is only ever beside the rest of its own piece" {
  save_chime_at(20_000)
  (newer, changes_before) = (saved(), Fs.changes_tried)
  save_chime_at(0)
  (older, changes) = (saved(), Fs.changes_tried - changes_before)

  at = each(0..changes)
  if each(false, true) { Disk.power_loss_after = at } else { Fs.failing_changes = [at] }
  var has_failed = false
  save_chime_at(20_000) catch _ { has_failed = true }
  Disk.restart(each(0..4))
  left = saved()
  expect left == newer or (has_failed and (left == older or not Fs.files.has("out/contacts.csv")))

  // Whatever was left, the next save replaces it, and leaves no drafts.
  save_chime_at(20_000)
  expect saved() == newer and Fs.files.size == 4
}
