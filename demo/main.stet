// Plays a tune on the towers, draws their sparks, and saves the sound as towers.wav.

import io
import sparktowers { Counts, Player }
import ./tune

fn main() {
  var player = Player(tune.mountain_king())

  // Each block is half a second. A live audio callback would pass its own, much shorter, buffers.
  var left = List.filled(player.sample_rate / 2, F32(0)), right = copy left, samples = List<u8>()
  Console.print("  time  left tower{" ".repeat(29)}right tower  altered")
  while not player.is_finished() {
    seconds = F64(player.frame) / F64(player.sample_rate)
    block = player.play(edit left, edit right)
    for at in 0..left.size {
      // Each ear hears some of the far tower, as it would in a hall.
      samples.put_le16(to_pcm(left[at] + 0.5 * right[at]))
      samples.put_le16(to_pcm(right[at] + 0.5 * left[at]))
    }

    sparks = "@{arc(block.longest_left).pad_end(24)}{arc(block.longest_right).pad_start(24)}@"
    Console.print("{seconds.to_fixed(1).pad_start(6)}  {sparks}  {"{block.altered}".pad_start(7)}")
  }

  tally = player.performance.tally()
  Console.print("melody: {describe(tally.melody)}")
  Console.print("accompaniment: {describe(tally.accompaniment)}")
  io.save("towers.wav", wav_file(samples, player.sample_rate))
  Console.print("saved towers.wav")
}

// Draws a character for every 7 cm.
fn arc(meters: F64) -> Text { "~".repeat((meters / 0.07).round().to_int_clamped(0, 24)) }

fn describe(counts: Counts) -> Text {
  "{counts.altered} of {counts.altered + counts.intact} pulses altered ({counts.nudged} nudged, "
    + "{counts.narrowed} narrowed, {counts.weakened} weakened, {counts.dropped} dropped)"
}

fn to_pcm(sample: F32) -> u16 {
  u16.wrap((F64(sample) * 32_767.0).round().to_int_clamped(-32_767, 32_767))
}

// Wraps 16-bit stereo samples.
fn wav_file(samples: [u8], sample_rate: Int) -> List<u8> {
  var file = copy "RIFF".bytes
  file.put_le32(u32(36 + samples.size))
  file.extend("WAVEfmt ")
  file.put_le32(16)  // The size of the next six fields.
  file.put_le16(1)   // Uncompressed.
  file.put_le16(2)   // Channels.
  file.put_le32(u32(sample_rate))
  file.put_le32(u32(4 * sample_rate))  // Bytes a second.
  file.put_le16(4)                     // Bytes a frame.
  file.put_le16(16)                    // Bits a sample.
  file.extend("data")
  file.put_le32(u32(samples.size))
  file.extend(samples)
  file
}
