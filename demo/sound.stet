// Saves a show as a WAV file. It's written as it's played, since hours of it would fill the memory.

import io
import sparktowers { Note, Player, Rig, SampleRate }

pub fn save(path: Path, notes: [Note], half_seconds: Size) {
  sample_rate = sample_rate_for(half_seconds)
  var player = Player(notes, Rig {}, sample_rate)
  var left = List.filled(sample_rate / 2, F32(0)), right = copy left, samples = List<u8>()
  io.save_with(path, write => {
    write(wav_header(half_seconds * left.size, sample_rate))
    for _ in 0..half_seconds {
      _ = player.play(edit left, edit right)
      samples.clear()
      for at in 0..left.size {
        // Each ear hears some of the far tower, as it would in a hall.
        samples.put_le16(to_pcm(left[at] + 0.5 * right[at]))
        samples.put_le16(to_pcm(right[at] + 0.5 * left[at]))
      }

      write(samples)
    }
  })
}

// A WAV file holds 4 GB, which is about 6 hours at 48 kHz. At 12 kHz it has room for the longest
// piece.
fn sample_rate_for(half_seconds: Size) -> SampleRate {
  for rate in [48_000, 24_000] {
    if 36 + 4 * half_seconds * (rate / 2) < 1 << 32 { return rate }
  }

  12_000
}

fn to_pcm(sample: F32) -> u16 {
  u16.wrap((F64(sample) * 32_767.0).round().to_int_clamped(-32_767, 32_767))
}

// For 16-bit stereo samples.
fn wav_header(frames: Size, sample_rate: Int) -> List<u8> {
  var file = copy "RIFF".bytes
  file.put_le32(u32(36 + 4 * frames))
  file.extend("WAVEfmt ")
  file.put_le32(16)  // The size of the next six fields.
  file.put_le16(1)   // Uncompressed.
  file.put_le16(2)   // Channels.
  file.put_le32(u32(sample_rate))
  file.put_le32(u32(4 * sample_rate))  // Bytes a second.
  file.put_le16(4)                     // Bytes a frame.
  file.put_le16(16)                    // Bits a sample.
  file.extend("data")
  file.put_le32(u32(4 * frames))
  file
}
