import codec
import ./contacts { Contact }
import ./plan
import ./samples { bowl, channel_of, contact }

fn mix_of(log: [Contact], seconds: timing.Seconds) -> Mix {
  Mix.new([bowl("C5"), bowl("G5")], log, 0.5, seconds, :once)
}

fn file_of(mix: Mix) -> List<u8> {
  var file = List<u8>()
  write(mix, bytes => file.extend(bytes))
  file
}

test "a second of silence has the standard header" {
  file = file_of(mix_of([], 1))
  expect codec.hex(file[..44])
    == "5249464624ee020057415645666d7420100000000100020080bb000000ee0200040010006461746100ee0200"
  expect file[44..] == List.filled(192_000, u8(0))
}

test "the longest drift and the longest ring fit in a WAV file" {
  slow = plan.Bowl { ..bowl("C5"), ring_seconds: 60.0 }
  longest = Mix.new([slow, slow], [contact(0, 1, sample: 21_600 * 48_000 - 1)], 0.5, 21_600, :once)
  expect header(longest.length).le32(40) == u32(4 * longest.length)
}

test "the file has the whole mix, across blocks and batches, and ends in silence" {
  log = [11_999, 767_990, 815_999].map(sample => Contact { ..contact(0, 1, sample), x_mm: 200 })
  mix = mix_of(log, 17)
  file = file_of(mix)
  (left, right) = (channel_of(file, 0), channel_of(file, 1))
  expect left.size == mix.length and left.last() == 0.0 and right.last() == 0.0

  frames = mix.render(0, mix.length)
  gain = 29_204.0 / (frames.map(frame => frame.right.abs()).max() else panic("it has frames"))
  for at, frame in frames {
    expect left[at].is_near(frame.left * gain, 0.501)
      and right[at].is_near(frame.right * gain, 0.501)
  }
}

test "one chime or a hundred at once come out just under full scale" {
  file = file_of(mix_of(List.filled(each(1, 100), contact(0, 1)), 1))
  expect channel_of(file, 0).map(value => value.abs()).max() == 29_204.0
}

test "a loop that's shorter than its rings has its exact length, and the usual level" {
  // A whole number of cycles a second piles up on itself, and half a cycle more nearly cancels.
  (pitch, ring_seconds, seconds) = each(("A4", 60.0, 1), ("440.5 Hz", 60.0, 1), ("A4", 20.0, 17))
  slow = plan.Bowl { ..bowl(pitch), ring_seconds }
  log = [contact(0, 1, sample: seconds * 48_000 - 1)]
  file = file_of(Mix.new([slow, bowl("C5")], log, 0.5, seconds, :looped))
  expect file.size == 44 + 192_000 * seconds and file.le32(40) == u32(192_000 * seconds)
  expect channel_of(file, 0).map(value => value.abs()).max() == 29_204.0
}
