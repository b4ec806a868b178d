// Reads and reports on large MIDI files through the built package, and prints how long they took.

import sparktowers { Performance, Piece }

const end_of_track: List<u8> = [0, 0xFF, 0x2F, 0]

fn file_of(tracks: [List<u8>], ticks_per_quarter: u16) -> List<u8> {
  var file = copy "MThd".bytes
  file.put_be32(6)
  file.put_be16(1)
  file.put_be16(u16(tracks.size))
  file.put_be16(ticks_per_quarter)
  for events in tracks {
    file.extend("MTrk")
    file.put_be32(u32(events.size + end_of_track.size))
    file.extend(events)
    file.extend(end_of_track)
  }

  file
}

// 100,000 bars of 1/4 that last just 24 hours, each with a tempo and a low note in both parts.
fn longest_piece() -> List<u8> {
  var melody: List<u8> = [0, 0xFF, 0x58, 4, 1, 2, 24, 8], bass = List<u8>()
  for bar in 0..100_000 {
    melody.extend([0, 0xFF, 0x51, 3, 0x0D, 0x2F, 0, 0, 0x90, u8(36 + bar % 12), 127])
    melody.extend([96, u8(36 + bar % 12), 0])
    bass.extend([0, 0x91, 24, 127, 96, 24, 0])
  }

  file_of([melody, bass], 96)
}

// Every channel of every track has a note. They're all left sounding, so most are left out.
fn widest_piece() -> List<u8> {
  var events = List<u8>()
  for channel in 0..16 { events.extend([0, u8(0x90 + channel), 60, 127]) }
  events.extend([96, 0xC0, 0])
  file_of(List.filled(65_535, events), 96)
}

// A million notes, each with its own tempo, while one pedal is never lifted and another is pumped.
fn busiest_piece() -> List<u8> {
  var events: List<u8> = [0, 0xB0, 64, 127]
  for at in 0..1_000_000 {
    key = u8(at % 128)
    events.extend([0, 0xFF, 0x51, 3, 0, 0xFF, key, 0, 0x90, key, 127, 1, key, 0])
    events.extend([0, 0xB1, 64, key])
  }

  file_of([events], 96)
}

// Half a million keys are down, and half of them are on a channel whose pedal is too. That channel
// then gets "all notes off" a million times, and another gets "all sound off".
fn most_hushed_piece() -> List<u8> {
  var keys = List<u8>(), hushes: List<u8> = [0, 0xB0, 64, 127, 1, 0xC0, 0]
  for key in 0..128 { keys.extend([0, 0x90, u8(key), 127, 0, 0x91, u8(key), 127]) }
  for _ in 0..1_000_000 { hushes.extend([0, 0xB0, 123, 0, 0, 0xB2, 120, 0]) }
  file_of(List.filled(2000, keys) + [hushes], 96)
}

fn check(title: Str, bytes: [u8], note_count: Size) -> Piece {
  began = Clock.monotonic()
  piece = Piece.read(bytes)
  ready = Clock.monotonic()
  bars = piece.report()
  Console.print("{title}: {bytes.size.with_commas()} bytes, {bars.size.with_commas()} bars")
  Console.print("  read in {ready - began}, and reported in {Clock.monotonic() - ready}")
  if piece.lines.sum(line => line.note_count) != note_count { panic("a note was lost") }

  var performance = Performance(piece.notes())
  while performance.next() is not none {}
  tally = performance.tally()
  if bars.sum(bar => bar.melody.counts.altered) != tally.melody.altered
      or bars.sum(bar => bar.accompaniment.counts.altered) != tally.accompaniment.altered {
    panic("the bars don't add up to the tally")
  }

  piece
}

fn pin_every_line(take piece: Piece) {
  began = Clock.monotonic()
  for line in copy piece.lines { piece.pin(line.track, line.channel, :right) }
  ready = Clock.monotonic()
  _ = piece.report()
  Console.print("  pinned in {ready - began}, and reported in {Clock.monotonic() - ready}")
  if piece.notes().any(note => note.pin != :right) { panic("a note wasn't pinned") }
}

fn main() {
  longest = check("24 hours", longest_piece(), 200_000)
  if longest.length != 86_400_000_000 or longest.bar_starts.size != 100_000 {
    panic("the longest piece isn't at both limits")
  }

  pin_every_line(check("65,535 tracks of 16 lines", widest_piece(), 16 * 65_535))
  _ = check("a million notes and tempos", busiest_piece(), 1_000_000)
  _ = check("two million controllers that end notes", most_hushed_piece(), 2000 * 256)
}
