// One note's train of pulses.

import ./rig { Limits, Width }
import ./score { Note, Period, Ticks, ticks_per_micro }

// A note, with its position in the caller's list.
pub data Numbered { number: Size, note: Note }

// A pulse that a note asks for.
pub data Request {
  note: Size,
  due: Int,
  latest: Int,  // After this it's better dropped than played.
  width: Width,
}

// What's left of one note.
pub data Train {
  next: Ticks = 0,
  end: Ticks = 0,
  period: Period = ticks_per_micro,
  note: Size = 0,
  width: Width = 1,
  patience: Size = 0,

  // The most heat that the note asks for in one window.
  demand: Size = 0,
}

pub fn Train.new(numbered: Numbered, limits: Limits) -> Train {
  note = numbered.note
  width = limits.width_for(note.velocity)
  Train {
    next: note.start * ticks_per_micro,
    end: note.end() * ticks_per_micro,
    period: note.period(),
    note: numbered.number,
    width,
    demand: width * note.pulses_within(limits.window),
    // A pulse that's more than half a period late would be heard as the next one coming early.
    patience: min(limits.max_nudge, note.period() / (2 * ticks_per_micro)),
  }
}

pub fn Train.is_before(self, other: Train) -> Bool {
  @next < other.next or (@next == other.next and @note < other.note)
}
