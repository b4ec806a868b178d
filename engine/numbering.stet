// Notes that keep their positions in the score, as they're divided among the parts and the towers.

import ./rig { Side }
import ./score { Note, Part, pulses_in, pulses_in_part }

// A note, with its position in the caller's list.
pub data Numbered { number: Size, note: Note }

pub spec fn numbered(notes: [Note]) -> [Numbered] {
  require notes.size <= 1 << 56

  claim result.size == notes.size
  claim every number, each in result { each.number == number and each.note == notes[number] }
  claim unnumbered(result) == notes

  last = notes.last() else return []
  numbered(notes[..notes.size - 1]) + [Numbered { number: notes.size - 1, note: last }]
}

pub spec fn unnumbered(notes: [Numbered]) -> [Note] { notes.map(each => each.note) }

pub spec fn of_part(notes: [Numbered], part: Part) -> [Numbered] {
  notes.filter(each => each.note.part == part)
}

// One part's notes, with their positions in the score.
pub fn numbered_part(notes: [Note], part: Part) -> List<Numbered> {
  claim result == of_part(numbered(notes), part)
  claim are_in(result, notes) and pulses_in(unnumbered(result)) == pulses_in_part(notes, part)

  var all = List.filled_by(notes.size, number => Numbered { number, note: notes[number] })
  prove all == numbered(notes) and unnumbered(all) == notes
  all.retain(each => each.note.part == part)
  all
}

// Whether each of these is the note at its number in the score.
pub spec fn are_in(held: [Numbered], score: [Note]) -> Bool {
  every each in held { score.get(each.number) == each.note }
}

// Whether none of a tower's notes is pinned to the other.
pub spec fn keep_their_pins(held: [Numbered], side: Side) -> Bool {
  every each in held {
    if each.note.pin is some(pin) { pin == side }
  }
}
