// Plays a tune on the towers, draws their sparks, and saves the sound as towers.wav.

import sparktowers { Counts, Note, Player }
import ./sound
import ./tune

fn main() { play(tune.mountain_king()) }

fn play(notes: [Note]) {
  var player = Player(notes)

  // Each block is half a second. A live audio callback would pass its own, much shorter, buffers.
  var left = List.filled(player.sample_rate / 2, F32(0)), right = copy left
  Console.print("  time  left tower{" ".repeat(29)}right tower  altered")
  while not player.is_finished() {
    seconds = F64(player.frame) / F64(player.sample_rate)
    block = player.play(edit left, edit right)
    sparks = "@{arc(block.longest_left).pad_end(24)}{arc(block.longest_right).pad_start(24)}@"
    Console.print("{seconds.to_fixed(1).pad_start(6)}  {sparks}  {"{block.altered}".pad_start(7)}")
  }

  tally = player.performance.tally()
  Console.print("melody: {describe(tally.melody)}")
  Console.print("accompaniment: {describe(tally.accompaniment)}")
  sound.save("towers.wav", notes, player.frame / left.size)
  Console.print("saved towers.wav")
}

// Draws a character for every 7 cm.
fn arc(meters: F64) -> Text { "~".repeat((meters / 0.07).round().to_int_clamped(0, 24)) }

fn describe(counts: Counts) -> Text {
  "{counts.altered} of {counts.altered + counts.intact} pulses altered ({counts.nudged} nudged, "
    + "{counts.narrowed} narrowed, {counts.weakened} weakened, {counts.dropped} dropped)"
}
