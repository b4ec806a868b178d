// What ends a note of a MIDI file, so that it doesn't stick.

import random
import sparktowers { Note, Piece }
import ../midi/helpers { Event, held, midi_file, times_in }

// A file whose first track lasts for 20 s, so that a note that sticks stands out.
fn long_file(first: [Event], second: [Event] = []) -> List<u8> {
  end: Event = (19_200, :other)
  midi_file([first + [end], copy second])
}

fn off_then_on(tick: Int) -> List<Event> { [(tick, :off(1, 69)), (tick, :on(1, 69, 127))] }
fn pedaled(from: Int, to: Int) -> List<Event> { [(from, :pedal(1, 127)), (to, :pedal(1, 0))] }

test "a note ends when its key is struck again or the piece ends, and one of no length is omitted" {
  events: List<Event> = [(0, :off(1, 60))]
    + held(60, 0, 480)
    + held(60, 470, 960)
    + held(62, 960, 960)
    + [(960, :on(1, 64, 127))]
  file = midi_file([events, [(1440, :other)]])
  expect Piece.read(file).lines.map(line => line.note_count) == [3]
  expect times_in(file) == [(60, 0, 489_583), (60, 489_583, 510_417), (64, 1_000_000, 500_000)]
}

test "a note of no length leaves its key up, even if its note-off is written first" {
  expect times_in(long_file(off_then_on(0) + held(69, 480, 960))) == [(69, 500_000, 500_000)]
  expect times_in(long_file(off_then_on(0) + off_then_on(240) + held(69, 480, 960)))
    == [(69, 500_000, 500_000)]
}

test "the pedal holds a note of no length, whichever way round it's written" {
  expect times_in(long_file(pedaled(0, 480) + each(off_then_on(240), held(69, 240, 240))))
    == [(69, 250_000, 250_000)]
}

test "a spare note-off doesn't end the note that follows it" {
  expect times_in(long_file([(0, :off(1, 69))] + held(69, 0, 480))) == [(69, 0, 500_000)]
}

test "a note-off that ends one note doesn't end the next as well" {
  expect times_in(long_file(held(69, 0, 480) + held(69, 480, 960)))
    == [(69, 0, 500_000), (69, 500_000, 500_000)]
}

const unended: List<Event> = [(0, :on(1, 69, 127))]

fn controller(tick: Int, number: Int, value: Int = 0) -> List<Event> {
  [(tick, :controller(1, number, value))]
}

test "all notes off ends a note, as do all sound off and the changes of mode" {
  presses = each(unended, unended + unended)
  expect times_in(
    long_file(presses + controller(480, each(120, 123, 124, 125, 126, 127), each(0, 127)))
  ) == [(69, 0, 500_000)]
}

test "all notes off works from any track, and spares other channels and notes that start with it" {
  events = unended + held(72, 480, 960) + [(0, :on(2, 45, 127))]
  expect times_in(long_file(events, controller(480, 123)))
    == [(69, 0, 500_000), (45, 0, 20_000_000), (72, 500_000, 500_000)]
}

test "a note that all notes off has ended still matches its own note-off" {
  expect times_in(long_file(held(69, 0, 960) + held(69, 960, 1440) + controller(480, 123)))
    == [(69, 0, 500_000), (69, 1_000_000, 500_000)]
}

test "the note-off of a note that all notes off has ended can end the key's next note" {
  expect times_in(long_file(held(69, 0, 720) + held(69, 480, 960) + controller(240, 123)))
    == [(69, 0, 250_000), (69, 500_000, 250_000)]
}

test "a note of no length that's written backward sticks, after a note with no note-off" {
  expect times_in(long_file(unended + controller(240, 123) + off_then_on(480)))
    == [(69, 0, 250_000), (69, 500_000, 19_500_000)]
}

test "the pedal holds a note through all notes off, but not through all sound off" {
  expect times_in(long_file(pedaled(0, 960) + unended + controller(480, 123)))
    == [(69, 0, 1_000_000)]
  expect times_in(long_file(pedaled(0, 960) + unended + controller(480, 120))) == [(69, 0, 500_000)]
}

test "all sound off leaves the pedal down" {
  expect times_in(long_file(pedaled(0, 960) + unended + controller(240, 120) + held(72, 480, 600)))
    == [(69, 0, 250_000), (72, 500_000, 500_000)]
}

test "the pedal holds its channel's notes in every track, even from a muted line" {
  pedal: List<Event> = [
    (0, :pedal(1, 127)),
    (960, :pedal(1, 0)),
    (960, :pedal(1, 127)),
    (1920, :pedal(1, 63)),
    (2400, :other),
  ]
  first = pedal + held(60, 0, 240) + held(64, 1000, 1100) + held(64, 1440, 1500)
  var piece = Piece.read(midi_file([first, held(60, 480, 960) + held(48, 960, 1200)]))
  notes = [
    Note { key: 60, start: 0, length: 1_000_000 },
    Note { key: 60, start: 500_000, length: 500_000, part: :accompaniment },
    Note { key: 48, start: 1_000_000, length: 1_000_000, part: :accompaniment },
    Note { key: 64, start: 1_041_666, length: 458_334 },
    Note { key: 64, start: 1_500_000, length: 500_000 },
  ]

  expect piece.notes() == notes
  piece.assign(2, 1, :muted)
  expect piece.notes() == [notes[0], notes[3], notes[4]]
  piece.assign(2, 1, :accompaniment)
  piece.assign(1, 1, :muted)
  expect piece.notes() == [notes[1], notes[2]]
}

test "a pedal holds the notes of a track on another MIDI port" {
  ports: List<Event> = [(0, :midi_port(0)), (0, :midi_port(1))]
  expect times_in(long_file([ports[0]] + held(69, 0, 240), [ports[1]] + pedaled(0, 960)))
    == [(69, 0, 1_000_000)]
}

test "reset all controllers lifts the pedal, and leaves a key that's down" {
  events = held(69, 0, 240) + held(72, 0, 960) + [(0, :pedal(1, 127))]
  expect times_in(long_file(events + controller(480, 121, each(0, 127))))
    == [(69, 0, 500_000), (72, 0, 1_000_000)]
}

// Notes of two keys, each with its note-on and its note-off. Many meet, overlap or have no length.
fn whole_notes(edit rng: random.Rng) -> List<Event> {
  starts = List.filled_by(rng.below(12), _ => 480 * rng.below(8))
  starts.flat_map(start => held(69 + rng.below(2), start, start + 480 * rng.below(3)))
}

test "whole notes never stick, and are the same in whatever order a tick's are written" (
  seed: u32,
) {
  var rng = random.new(seed), events = whole_notes(edit rng)
  pedal = each([], pedaled(480, 1920))
  expected = times_in(long_file(events + pedal))
  rng.shuffle(edit events)
  notes = times_in(long_file(events + pedal))
  expect notes.all(((_, start, length)) => start + length <= 4_500_000)
  expect notes == expected
}

test "a controller that ends notes cuts short just those that were sounding" (seed: u32) {
  var rng = random.new(seed)
  number = each(120, 123 + rng.below(5))
  pedal: List<Event> = if number == 120 { pedaled(0, 480 * rng.below(12)) } else { [] }
  tracks = List.filled_by(2, _ => whole_notes(edit rng).filter(_ => rng.below(4) > 0))
  beat = rng.below(10)
  now = 500_000 * beat
  uncut = times_in(long_file(tracks[0] + pedal, tracks[1]))
  cut = times_in(
    long_file(tracks[0] + pedal, tracks[1] + controller(480 * beat, number, rng.below(128)))
  )
  expect cut.filter(note => note.1 < now) == uncut
    .filter(note => note.1 < now)
    .map(((key, start, length)) => (key, start, min(length, now - start)))
}
