// The notes, lines and bars that a MIDI file is read as.

import sparktowers { Line, Note, Part, Piece, Side }
import ../midi/helpers { Event, chunk, from_hex, held, midi_file, track_of, two_notes }

fn times_in(piece: Piece) -> List<(Int, Int, Int)> {
  piece.notes().map(note => (Int(note.key), Int(note.start), Int(note.length)))
}

fn parts_in(piece: Piece) -> List<(Part, Int)> {
  piece.notes().map(note => (note.part, Int(note.key)))
}

test "a small file of format 0 is one line of melody" {
  piece = Piece.read(from_hex(two_notes))
  expect piece.lines == [Line { track: 1, channel: 1, name: none, note_count: 2, role: :melody }]
  expect piece.length == 1_000_000
  expect piece.notes() == [
    Note { start: 0, length: 500_000, key: 69, velocity: 100 },
    Note { start: 500_000, length: 500_000, key: 81, velocity: 80 },
  ]
}

test "a tempo in one track applies in the middle of another's note" {
  piece = Piece.read(midi_file([[(480, :tempo(250_000))], held(69, 0, 960)]))
  expect times_in(piece) == [(69, 0, 750_000)]
}

test "a note is on time after 100,000 changes of tempo" {
  tempos: List<Event> = List.filled_by(100_000, tick => (tick, :tempo(500_000 + tick % 2)))
  piece = Piece.read(midi_file([tempos, held(69, 99_998, 100_000)]))
  expect times_in(piece) == [(69, 104_164_687, 2083)]
}

test "overlapping, empty and unended notes" {
  events: List<Event> = [(0, :off(1, 60))]
    + held(60, 0, 480)
    + held(60, 470, 960)
    + held(62, 960, 960)
    + [(960, :on(1, 64, 127))]
  piece = Piece.read(midi_file([events, [(1440, :other)]]))
  expect piece.lines.map(line => line.note_count) == [3]
  expect times_in(piece) == [(60, 0, 489_583), (60, 489_583, 510_417), (64, 1_000_000, 500_000)]
}

test "a line isn't listed if its only note rounds to no length" {
  piece = Piece.read(midi_file([[(0, :tempo(100))] + held(60, 0, 4), held(62, 4, 5)]))
  expect piece.lines == [Line { track: 2, channel: 1, name: none, note_count: 1, role: :melody }]
}

test "the pedal holds its channel's notes in every track, even from a muted line" {
  pedal: List<Event> = [
    (0, :pedal(1, 127)),
    (960, :pedal(1, 0)),
    (960, :pedal(1, 127)),
    (1920, :pedal(1, 63)),
    (2400, :other),
  ]
  first = pedal + held(60, 0, 240) + held(64, 1000, 1100) + held(64, 1440, 1500)
  var piece = Piece.read(midi_file([first, held(60, 480, 960) + held(48, 960, 1200)]))
  notes = [
    Note { key: 60, start: 0, length: 1_000_000 },
    Note { key: 60, start: 500_000, length: 500_000, part: :accompaniment },
    Note { key: 48, start: 1_000_000, length: 1_000_000, part: :accompaniment },
    Note { key: 64, start: 1_041_666, length: 458_334 },
    Note { key: 64, start: 1_500_000, length: 500_000 },
  ]

  expect piece.notes() == notes
  piece.assign(2, 1, :muted)
  expect piece.notes() == [notes[0], notes[3], notes[4]]
  piece.assign(2, 1, :accompaniment)
  piece.assign(1, 1, :muted)
  expect piece.notes() == [notes[1], notes[2]]
}

test "drums are muted and the next line is melody, until the caller chooses" {
  drums: List<Event> = [(0, :name(copy "Drums".bytes))] + held(36, 0, 480, 10)
  flute: List<Event> = [(0, :name(from_hex("46 6C FB 74 65")))]
    + held(76, 0, 480, 3)
    + held(72, 0, 480, 3)
    + held(43, 0, 480, 2)
  var piece = Piece.read(midi_file([drums, flute]))
  expect piece.lines == [
    Line { track: 1, channel: 10, name: "Drums", note_count: 1, role: :muted },
    Line { track: 2, channel: 2, name: "Flûte", note_count: 1, role: :melody },
    Line { track: 2, channel: 3, name: "Flûte", note_count: 2, role: :accompaniment },
  ]

  expect parts_in(piece) == [(:melody, 43), (:accompaniment, 72), (:accompaniment, 76)]
  piece.assign(1, 10, :accompaniment)
  piece.assign(2, 2, :accompaniment)
  expect piece.lines.all(line => line.role is :accompaniment)
  piece.assign(2, 3, :melody)
  expect parts_in(piece)
    == [(:accompaniment, 36), (:accompaniment, 43), (:melody, 72), (:melody, 76)]
}

test "a part or a pin for a line that isn't listed is refused, and changes nothing" {
  (track, channel) = each((1, 2), (1, 0), (2, 1), (0, 1), (0, 17), (-1, Int.max_value()))
  var piece = Piece.read(from_hex(two_notes))
  expect piece.assign(track, channel, :muted) fails :no_such_line(track, channel)
  expect piece.pin(track, channel, each(Side.right, none)) fails :no_such_line(track, channel)
  expect piece.lines[0].role is :melody and piece.lines[0].pin is none
}

test "a file that's cut short, in format 2 or timed by SMPTE is refused" {
  expect Piece.read(from_hex(two_notes)[..each(0..47)]) fails :cut_short
  expect Piece.read(from_hex(two_notes.replace("0000 0001", "0002 0001"))) fails :format_2
  expect Piece.read(from_hex(two_notes.replace("0060", "E728"))) fails :smpte_timing
}

test "a file is read just the same with padding, but not with another track or a byte short" {
  bytes = midi_file([held(69, 0, 480), held(45, 0, 480)])
  piece = Piece.read(bytes)
  padded = Piece.read(bytes + each(from_hex("00"), List.filled(81, u8(0x1A))))
  expect padded.lines == piece.lines and padded.notes() == piece.notes()
  expect padded.length == piece.length and padded.report() == piece.report()
  expect Piece.read(bytes + chunk("MTrk", from_hex("00FF2F00"))) fails :malformed(:extra_tracks)
  expect Piece.read(bytes[..bytes.size - 1]) fails :cut_short
}

test "one stray byte hides an extra track, so the file isn't refused" {
  end: Event = (19_200, :other)
  bytes = midi_file([held(69, 0, 480) + [end]])
  extra = chunk("MTrk", track_of(held(72, 0, 480)))
  expect times_in(Piece.read(bytes + from_hex("00") + extra)) == [(69, 0, 500_000)]
  expect Piece.read(bytes + extra) fails :malformed(:extra_tracks)
}

test "a piece can last 24 hours and no more" {
  piece = Piece.read(midi_file([[(172_800, :other)]], 1))
  expect piece.length == 86_400_000_000 and piece.bar_starts.size == 43_200
  expect Piece.read(midi_file([[(172_801, :other)]], 1)) fails :too_long
}

test "a piece can have 100,000 bars and no more" {
  signature: Event = (0, :signature(1, 4))
  expect Piece.read(midi_file([[signature, (100_000, :other)]], 1)).bar_starts.size == 100_000
  expect Piece.read(midi_file([[signature, (100_001, :other)]], 1)) fails :too_many_bars
}

test "a bar that starts between two ticks gets its exact time, rounded down" {
  piece = Piece.read(midi_file([[(0, :signature(1, 8)), (1, :tempo(1001)), (4, :other)]], 3))
  expect piece.bar_starts == [0, 166_833, 167_334]
}
