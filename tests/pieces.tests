// The notes, lines and bars that a MIDI file is read as.

import sparktowers { Line, Note, Part, Piece, Side }
import ../midi/helpers { Event, from_hex, held, midi_file, times_in, two_notes }

fn parts_in(piece: Piece) -> List<(Part, Int)> {
  piece.notes().map(note => (note.part, Int(note.key)))
}

test "a small file of format 0 is one line of melody" {
  piece = Piece.read(from_hex(two_notes))
  expect piece.lines == [Line { track: 1, channel: 1, name: none, note_count: 2, role: :melody }]
  expect piece.length == 1_000_000
  expect piece.notes() == [
    Note { start: 0, length: 500_000, key: 69, velocity: 100 },
    Note { start: 500_000, length: 500_000, key: 81, velocity: 80 },
  ]
}

test "a tempo in one track applies in the middle of another's note" {
  file = midi_file([[(480, :tempo(250_000))], held(69, 0, 960)])
  expect times_in(file) == [(69, 0, 750_000)]
}

test "a note is on time after 100,000 changes of tempo" {
  tempos: List<Event> = List.filled_by(100_000, tick => (tick, :tempo(500_000 + tick % 2)))
  file = midi_file([tempos, held(69, 99_998, 100_000)])
  expect times_in(file) == [(69, 104_164_687, 2083)]
}

test "a line isn't listed if its only note rounds to no length" {
  piece = Piece.read(midi_file([[(0, :tempo(100))] + held(60, 0, 4), held(62, 4, 5)]))
  expect piece.lines == [Line { track: 2, channel: 1, name: none, note_count: 1, role: :melody }]
}

test "drums are muted and the next line is melody, until the caller chooses" {
  drums: List<Event> = [(0, :name(copy "Drums".bytes))] + held(36, 0, 480, 10)
  flute: List<Event> = [(0, :name(from_hex("46 6C FB 74 65")))]
    + held(76, 0, 480, 3)
    + held(72, 0, 480, 3)
    + held(43, 0, 480, 2)
  var piece = Piece.read(midi_file([drums, flute]))
  expect piece.lines == [
    Line { track: 1, channel: 10, name: "Drums", note_count: 1, role: :muted },
    Line { track: 2, channel: 2, name: "Flûte", note_count: 1, role: :melody },
    Line { track: 2, channel: 3, name: "Flûte", note_count: 2, role: :accompaniment },
  ]

  expect parts_in(piece) == [(:melody, 43), (:accompaniment, 72), (:accompaniment, 76)]
  piece.assign(1, 10, :accompaniment)
  piece.assign(2, 2, :accompaniment)
  expect piece.lines.all(line => line.role is :accompaniment)
  piece.assign(2, 3, :melody)
  expect parts_in(piece)
    == [(:accompaniment, 36), (:accompaniment, 43), (:melody, 72), (:melody, 76)]
}

test "a part or a pin for a line that isn't listed is refused, and changes nothing" {
  (track, channel) = each((1, 2), (1, 0), (2, 1), (0, 1), (0, 17), (-1, Int.max_value()))
  var piece = Piece.read(from_hex(two_notes))
  expect piece.assign(track, channel, :muted) fails :no_such_line(track, channel)
  expect piece.pin(track, channel, each(Side.right, none)) fails :no_such_line(track, channel)
  expect piece.lines[0].role is :melody and piece.lines[0].pin is none
}

test "a bar that starts between two ticks gets its exact time, rounded down" {
  piece = Piece.read(midi_file([[(0, :signature(1, 8)), (1, :tempo(1001)), (4, :other)]], 3))
  expect piece.bar_starts == [0, 166_833, 167_334]
}
