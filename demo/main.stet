// Plays a tune on the towers, draws their sparks, and saves the sound as towers.wav.

import cli
import io
import sparktowers { Counts, Note, Piece, Player }
import ./sound
import ./tables
import ./tune

// Plays a tune on the spark towers, and saves the sound as towers.wav.
data Options {
  file: cli.File?,  // a MIDI file to play and report on, in place of the demo's own tune
}

Options is cli.Cli { file as "FILE" }

fn main() -> u8 {
  options = cli.read<Options>("demo") catch e { return cli.report(e) }
  file = options.file else {
    play(tune.mountain_king())
    return 0
  }

  bytes = io.read(file.path())
  piece = Piece.read(bytes) catch refusal {
    Log.line("can't play {file}: {refusal}")
    return 1
  }

  play(piece.notes())
  Console.print("\n{tables.of_lines(piece.lines)}\n{tables.of_bars(piece.report()).trim_end()}")
  0
}

fn play(notes: [Note]) {
  var player = Player(notes)

  // Each block is half a second. A live audio callback would pass its own, much shorter, buffers.
  var left = List.filled(player.sample_rate / 2, F32(0)), right = copy left
  Console.print("  time  left tower{" ".repeat(29)}right tower  altered")
  while not player.is_finished() {
    seconds = F64(player.frame) / F64(player.sample_rate)
    block = player.play(edit left, edit right)
    sparks = "@{arc(block.longest_left).pad_end(24)}{arc(block.longest_right).pad_start(24)}@"
    Console.print("{seconds.to_fixed(1).pad_start(6)}  {sparks}  {"{block.altered}".pad_start(7)}")
  }

  tally = player.performance.tally()
  Console.print("melody: {describe(tally.melody)}")
  Console.print("accompaniment: {describe(tally.accompaniment)}")
  sound.save("towers.wav", notes, player.frame / left.size)
  Console.print("saved towers.wav")
}

// Draws a character for every 7 cm.
fn arc(meters: F64) -> Text { "~".repeat((meters / 0.07).round().to_int_clamped(0, 24)) }

fn describe(counts: Counts) -> Text {
  "{counts.altered} of {counts.altered + counts.intact} pulses altered ({counts.nudged} nudged, "
    + "{counts.narrowed} narrowed, {counts.weakened} weakened, {counts.dropped} dropped)"
}
