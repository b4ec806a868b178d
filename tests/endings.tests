// What ends a note of a MIDI file, so that it doesn't stick.

import random
import sparktowers { Piece }
import ../midi/helpers { Event, held, midi_file }

// The key, start and length of each note, in a file whose first track lasts for 20 s.
fn notes_in(first: [Event], second: [Event] = []) -> List<(Int, Int, Int)> {
  end: Event = (19_200, :other)
  piece = Piece.read(midi_file([first + [end], copy second]))
  piece.notes().map(note => (Int(note.key), Int(note.start), Int(note.length)))
}

fn off_then_on(tick: Int) -> List<Event> { [(tick, :off(1, 69)), (tick, :on(1, 69, 127))] }
fn pedaled(from: Int, to: Int) -> List<Event> { [(from, :pedal(1, 127)), (to, :pedal(1, 0))] }

test "a note of no length leaves its key up, even if its note-off is written first" {
  expect notes_in(off_then_on(0) + held(69, 480, 960)) == [(69, 500_000, 500_000)]
  expect notes_in(off_then_on(0) + off_then_on(240) + held(69, 480, 960))
    == [(69, 500_000, 500_000)]
}

test "the pedal holds a note of no length, whichever way round it's written" {
  expect notes_in(pedaled(0, 480) + each(off_then_on(240), held(69, 240, 240)))
    == [(69, 250_000, 250_000)]
}

test "a spare note-off doesn't end the note that follows it" {
  expect notes_in([(0, :off(1, 69))] + held(69, 0, 480)) == [(69, 0, 500_000)]
}

test "a note-off that ends one note doesn't end the next as well" {
  expect notes_in(held(69, 0, 480) + held(69, 480, 960))
    == [(69, 0, 500_000), (69, 500_000, 500_000)]
}

const unended: List<Event> = [(0, :on(1, 69, 127))]

fn controller(tick: Int, number: Int, value: Int = 0) -> List<Event> {
  [(tick, :controller(1, number, value))]
}

test "all notes off ends a note, as do all sound off and the changes of mode" {
  presses = each(unended, unended + unended)
  expect notes_in(presses + controller(480, each(120, 123, 124, 125, 126, 127), each(0, 127)))
    == [(69, 0, 500_000)]
}

test "all notes off works from any track, and spares other channels and notes that start with it" {
  events = unended + held(72, 480, 960) + [(0, :on(2, 45, 127))]
  expect notes_in(events, controller(480, 123))
    == [(69, 0, 500_000), (45, 0, 20_000_000), (72, 500_000, 500_000)]
}

test "a note that all notes off has ended still matches its own note-off" {
  expect notes_in(held(69, 0, 960) + held(69, 960, 1440) + controller(480, 123))
    == [(69, 0, 500_000), (69, 1_000_000, 500_000)]
}

test "the note-off of a note that all notes off has ended can end the key's next note" {
  expect notes_in(held(69, 0, 720) + held(69, 480, 960) + controller(240, 123))
    == [(69, 0, 250_000), (69, 500_000, 250_000)]
}

test "a note of no length that's written backward sticks, after a note with no note-off" {
  expect notes_in(unended + controller(240, 123) + off_then_on(480))
    == [(69, 0, 250_000), (69, 500_000, 19_500_000)]
}

test "the pedal holds a note through all notes off, but not through all sound off" {
  expect notes_in(pedaled(0, 960) + unended + controller(480, 123)) == [(69, 0, 1_000_000)]
  expect notes_in(pedaled(0, 960) + unended + controller(480, 120)) == [(69, 0, 500_000)]
}

test "all sound off leaves the pedal down" {
  expect notes_in(pedaled(0, 960) + unended + controller(240, 120) + held(72, 480, 600))
    == [(69, 0, 250_000), (72, 500_000, 500_000)]
}

test "a pedal holds the notes of a track on another MIDI port" {
  ports: List<Event> = [(0, :midi_port(0)), (0, :midi_port(1))]
  expect notes_in([ports[0]] + held(69, 0, 240), [ports[1]] + pedaled(0, 960))
    == [(69, 0, 1_000_000)]
}

test "reset all controllers lifts the pedal, and leaves a key that's down" {
  events = held(69, 0, 240) + held(72, 0, 960) + [(0, :pedal(1, 127))]
  expect notes_in(events + controller(480, 121, each(0, 127)))
    == [(69, 0, 500_000), (72, 0, 1_000_000)]
}

// Notes of two keys, each with its note-on and its note-off. Many meet, overlap or have no length.
fn whole_notes(edit rng: random.Rng) -> List<Event> {
  starts = List.filled_by(rng.below(12), _ => 480 * rng.below(8))
  starts.flat_map(start => held(69 + rng.below(2), start, start + 480 * rng.below(3)))
}

test "whole notes never stick, and are the same in whatever order a tick's are written" (
  seed: u32,
) {
  var rng = random.new(seed), events = whole_notes(edit rng)
  pedal = each([], pedaled(480, 1920))
  expected = notes_in(events + pedal)
  rng.shuffle(edit events)
  notes = notes_in(events + pedal)
  expect notes.all(((_, start, length)) => start + length <= 4_500_000)
  expect notes == expected
}

test "a controller that ends notes cuts short just those that were sounding" (seed: u32) {
  var rng = random.new(seed)
  number = each(120, 123 + rng.below(5))
  pedal: List<Event> = if number == 120 { pedaled(0, 480 * rng.below(12)) } else { [] }
  tracks = List.filled_by(2, _ => whole_notes(edit rng).filter(_ => rng.below(4) > 0))
  beat = rng.below(10)
  now = 500_000 * beat
  uncut = notes_in(tracks[0] + pedal, tracks[1])
  cut = notes_in(tracks[0] + pedal, tracks[1] + controller(480 * beat, number, rng.below(128)))
  expect cut.filter(note => note.1 < now) == uncut
    .filter(note => note.1 < now)
    .map(((key, start, length)) => (key, start, min(length, now - start)))
}
