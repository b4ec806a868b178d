// Notes that are pinned to a tower, and the free notes around them.

import sparktowers { Note, Performance, Piece, Side }
import ../midi/helpers { held, midi_file }
import ./outcome { Outcome, perform, six_of }

// The note of each spark that a tower fired.
fn fired_by(side: Side, outcome: Outcome) -> List<Size> {
  outcome.sparks.filter(spark => spark.tower == side).map(spark => spark.note)
}

fn notes_on(side: Side, outcome: Outcome) -> List<Size> {
  Set.of(fired_by(side, outcome)).keys().sorted()
}

fn freed(notes: [Note]) -> List<Note> { notes.map(note => Note { ..note, pin: none }) }

test "one tower calls, and the other answers" {
  notes = [
    Note { start: 0, length: 500_000, key: 69, pin: :left },
    Note { start: 500_000, length: 500_000, key: 69, pin: :right },
  ]

  pinned = perform(notes)
  expect fired_by(:left, pinned) == List.filled(220, 0)
  expect fired_by(:right, pinned) == List.filled(220, 1)
  expect six_of(pinned.tally.melody) == [440, 0, 0, 0, 0, 0]

  free = perform(freed(notes))
  expect fired_by(:left, free).size == 440 and fired_by(:right, free).is_empty()
}

test "two notes that are pinned together suffer, while the other tower is idle" {
  notes = [76, 72].map(key => Note { start: 0, length: 500_000, key, pin: :right })
  pinned = perform(notes)
  expect notes_on(:left, pinned).is_empty()
  expect six_of(pinned.tally.melody) == [0, 592, 80, 592, 0, 0]

  free = perform(freed(notes))
  expect notes_on(:left, free) == [0] and notes_on(:right, free) == [1]
  expect six_of(free.tally.melody) == [592, 0, 0, 0, 0, 0]
}

test "a free note makes way for a pinned one that starts while it sounds" {
  free = Note { start: 0, length: 1_000_000, key: 69 }
  pinned = Note { start: 500_000, length: 500_000, key: 72, pin: :left }
  during = perform([free, pinned])
  expect notes_on(:right, during) == [0] and notes_on(:left, during) == [1]
  expect six_of(during.tally.melody) == [702, 0, 0, 0, 0, 0]

  after = perform([free, Note { ..pinned, start: 1_000_000 }])
  expect notes_on(:left, after) == [0, 1] and notes_on(:right, after).is_empty()
}

test "free accompaniment weighs the pinned notes of both parts" {
  (key, side, counts) =
    each((76, Side.right, [417, 11, 11, 0, 0, 0]), (67, Side.left, [245, 49, 49, 0, 0, 0]))

  notes = [
    Note { start: 0, length: 1_000_000, key: 60, pin: :right },
    Note { start: 0, length: 1_000_000, key: 43, part: :accompaniment },
    Note { start: 500_000, length: 500_000, key, part: :accompaniment, pin: :left },
  ]

  outcome = perform(notes)
  expect notes_on(side, outcome).has(1)
  expect six_of(outcome.tally.melody) == [262, 0, 0, 0, 0, 0]
  expect six_of(outcome.tally.accompaniment) == counts
}

test "a ninth pinned note is left out, though the other tower has room" {
  var notes = List.filled_by(9, at => Note { start: 0, length: 100_000, key: 36 + at, pin: :left })
  notes.push(Note { start: 0, length: 100_000, key: 45 })
  outcome = perform(notes)
  expect Performance(notes).left_out == [8] and notes[8].pulse_count() == 11
  expect notes_on(:left, outcome) == [0, 1, 2, 3, 4, 5, 6, 7] and notes_on(:right, outcome) == [9]
  expect six_of(outcome.tally.melody) == [62, 28, 12, 0, 0, 16]
}

fn bar_counts(piece: Piece) -> List<List<Int>> {
  piece.report().flat_map(bar => [six_of(bar.melody.counts), six_of(bar.accompaniment.counts)])
}

test "the bars follow the lines' pins, which outlast a change of part" {
  first = Piece.read(midi_file([held(69, 0, 480), held(45, 0, 480)]))
  expect first.lines.map(line => (line.role, line.pin)) == [(:melody, none), (:accompaniment, none)]
  expect bar_counts(first) == [[220, 0, 0, 0, 0, 0], [55, 0, 0, 0, 0, 0]]

  var piece = copy first
  for track in [1, 2] { piece.pin(track, 1, :right) }
  if each(false, true) {
    piece.assign(2, 1, :muted)
    piece.assign(2, 1, :accompaniment)
  }

  expect piece.lines.map(line => (line.role, line.pin))
    == [(:melody, :right), (:accompaniment, :right)]
  expect notes_on(:left, perform(piece.notes())).is_empty()
  expect bar_counts(piece) == [[220, 0, 0, 0, 0, 0], [0, 55, 55, 0, 0, 0]]

  for track in [1, 2] { piece.pin(track, 1, none) }
  expect piece.lines == first.lines and piece.notes() == first.notes()
  expect piece.report() == first.report()
  expect piece.pin(2, 2, :left) fails :no_such_line(2, 2)
}
