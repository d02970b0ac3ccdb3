// Writes a mix as a 16-bit stereo WAV file, a piece at a time, so that hours of it fit in memory.
import parallel
import ./mix { Frame, Mix }
import ./timing { sample_rate }

const frame_bytes = 4

// The loudest sample is set to this, which is 1 dB under full scale.
const peak_level = 29_204.0

// A block is one core's job, and a batch of them is held in memory at once.
const block_samples = sample_rate / 4
const batch_blocks = 64

pub fn write<E>(mix: Mix, add: fn([u8]) fails E) uses nothing {
  // The file is a header that gives the mix's length, and then just that many frames.
  claim before header(frames) { frames == mix.length }
  claim if succeeds { bytes_put() == 44 + 4 * mix.length }

  blocks = mix.length.ceil_div(block_samples)

  // The gain has to be known before the first byte, so everything is rendered twice.
  peak = parallel.filled_by(blocks, block => block_peak(mix, block)).max() else 0.0
  gain = if peak > 0.0 { peak_level / peak } else { 0.0 }

  _ = put(header(mix.length), add)
  for first in 0..blocks by batch_blocks {
    invariant bytes_put() == 44 + 4 * min(first * block_samples, mix.length)

    count = min(batch_blocks, blocks - first)
    batch = parallel.filled_by(count, at => block_bytes(mix, first + at, gain))
    for done, bytes in batch {
      invariant bytes_put() == 44 + 4 * min((first + done) * block_samples, mix.length)

      _ = put(bytes, add)
    }
  }
}

// A claim can't see a closure's calls, so every byte goes through here, and is counted.
fn put<E>(bytes: [u8], add: fn([u8]) fails E) -> Size {
  add(bytes)
  bytes.size
}

spec fn bytes_put() -> Int { put.calls.sum(call => call.result else 0) }

fn header(frames: Int) -> List<u8> {
  claim result.size == 44 and result.le32(40) is some(size) and size == 4 * frames

  data_bytes = u32(frames * frame_bytes)
  var out = copy "RIFF".bytes
  out.put_le32(36 + data_bytes)
  out.extend("WAVEfmt ")
  out.put_le32(16)  // the size of the format's fields
  out.put_le16(1)   // uncompressed
  out.put_le16(2)   // channels
  out.put_le32(sample_rate)
  out.put_le32(sample_rate * frame_bytes)
  out.put_le16(frame_bytes)
  out.put_le16(16)  // bits in a sample
  out.extend("data")
  out.put_le32(data_bytes)
  out
}

fn render_block(mix: Mix, block: Int) -> List<Frame> {
  mix.render(block * block_samples, min((block + 1) * block_samples, mix.length))
}

fn block_peak(mix: Mix, block: Int) -> F64 {
  var peak = 0.0
  for frame in render_block(mix, block) {
    peak = max(peak, max(frame.left.abs(), frame.right.abs()))
  }

  peak
}

fn block_bytes(mix: Mix, block: Int, gain: F64) -> List<u8> {
  claim result.size == 4 * (min((block + 1) * block_samples, mix.length) - block * block_samples)

  var out = List<u8>()
  for frame in render_block(mix, block) {
    out.put_le16(sample_bits(frame.left * gain))
    out.put_le16(sample_bits(frame.right * gain))
  }

  out
}

// A negative sample is stored in two's complement.
fn sample_bits(value: F64) -> u16 {
  u16.wrap(value.round().to_int(-32_767, 32_767) else panic("the gain keeps the peak in range"))
}
