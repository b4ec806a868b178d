// One note's train of pulses.

import ./rig { Limits, Width }
import ./score { Note, Period, Ticks, ticks_per_micro }

// A note, with its position in the caller's list.
pub data Numbered { number: Size, note: Note }

// A pulse that a note asks for.
pub data Request {
  note: Size,
  due: Int,
  latest: Int,  // After this it's better dropped than played.
  width: Width,
}

// Whether this is one of the note's pulses, with the width and the patience that are due to it.
pub spec fn Request.is_from(self, numbered: Numbered, limits: Limits) -> Bool {
  opaque

  note = numbered.note
  @note == numbered.number
    and note.has_beat_at(@due)
    and @width == limits.width_for(note.velocity)
    and @latest == @due + min(limits.max_nudge, note.period() / (2 * ticks_per_micro))
}

// What's left of one note.
pub data Train {
  next: Ticks = 0,
  end: Ticks = 0,
  period: Period = ticks_per_micro,
  note: Size = 0,
  width: Width = 1,
  patience: Size = 0,

  // The most heat that the note asks for in one window.
  demand: Size = 0,
}

pub fn Train.new(numbered: Numbered, limits: Limits) -> Train {
  note = numbered.note
  width = limits.width_for(note.velocity)
  Train {
    next: note.start * ticks_per_micro,
    end: note.end() * ticks_per_micro,
    period: note.period(),
    note: numbered.number,
    width,
    demand: width * note.pulses_within(limits.window),
    // A pulse that's more than half a period late would be heard as the next one coming early.
    patience: min(limits.max_nudge, note.period() / (2 * ticks_per_micro)),
  }
}

// Whether this is the note's train, after some number of its pulses but not all of them.
pub spec fn Train.is_from(self, numbered: Numbered, limits: Limits) -> Bool {
  opaque

  whole = Train(numbered, limits)
  self == Train { ..whole, next: @next }
    and @next < @end
    and any beat: Size { @next == whole.next + beat * @period }
}

pub fn Train.request(self) -> Request {
  due = @next / ticks_per_micro
  Request { note: @note, due, latest: due + @patience, width: @width }
}

pub fn Train.is_before(self, other: Train) -> Bool {
  @next < other.next or (@next == other.next and @note < other.note)
}

pub proof fn starts_on_its_beat(numbered: Numbered, limits: Limits) {
  require numbered.note.length > 0

  claim Train(numbered, limits).is_from(numbered, limits)
}

pub proof fn stays_on_its_beat(train: Train, numbered: Numbered, limits: Limits) {
  require train.is_from(numbered, limits)

  claim train.request().is_from(numbered, limits)
  claim if train.next + train.period < train.end {
    Train { ..train, next: train.next + train.period }.is_from(numbered, limits)
  }
}
