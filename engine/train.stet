// One note's train of pulses.

part proofs/train

import ./numbering { Numbered }
import ./rig { Gap, Limits, Width }
import ./score { Micros, Period, Ticks, Time, last_time, ticks_per_micro }

// A pulse that a note asks for.
pub data Request {
  note: Size,
  due: Int,
  width: Width,

  // These count from `due`, and are narrow since a tower keeps a whole window of requests.
  patience: u32,    // After this it's better dropped than played.
  until_next: u32,  // When the note's next pulse is due. It's `no_next` for the last.
}

// This is far longer than any nudge, pulse and rest.
const no_next = u32.max_value()

// A pulse's place among those of its part on a tower: when it's due, and then its note's number.
pub data Turn { due: Int, note: Size }

Turn is Ordered

pub spec fn Request.turn(self) -> Turn { Turn { due: @due, note: @note } }

// When the pulse can start on a tower that's busy until `ready`, or none if it can't wait so long.
// Without `inline`, the prover can't tell that `Melody.next` returns.
pub inline fn Request.earliest_start(self, ready: Int) -> Int? {
  start = max(@due, ready)
  if start - @due <= @patience { start } else { none }
}

// Whether the pulse is nudged, and it and its rest wouldn't be over when its note's next is due.
pub fn Request.would_hold_up_its_note(self, start: Int, width: Width, rest: Gap) -> Bool {
  start > @due and start + width + rest > @due + Int(@until_next)
}

// Whether this is one of the note's pulses, with the width and the patience that are due to it.
pub spec fn Request.is_from(self, numbered: Numbered, limits: Limits) -> Bool {
  opaque

  claim if result {
    0 <= @due < last_time and @patience <= limits.max_nudge and @width <= limits.full_width
  }

  note = numbered.note
  @note == numbered.number
    and note.has_beat_at(@due)
    and @width == note.width_on(limits)
    and @patience == min(limits.max_nudge, note.period() / (2 * ticks_per_micro))
    and every time: Int {
      if @due < time and note.has_beat_at(time) { @due + @until_next <= time }
    }
}

// What's left of one note.
pub data Train {
  next: Ticks = 0,
  end: Ticks = 0,
  period: Period = ticks_per_micro,
  note: Size = 0,
  width: Width = 1,
  patience: Gap = 0,
}

pub fn Train.new(numbered: Numbered, limits: Limits) -> Train {
  note = numbered.note
  Train {
    next: note.start * ticks_per_micro,
    end: note.end() * ticks_per_micro,
    period: note.period(),
    note: numbered.number,
    width: note.width_on(limits),
    // A pulse that's more than half a period late would be heard as the next one coming early.
    patience: min(limits.max_nudge, note.period() / (2 * ticks_per_micro)),
  }
}

// Whether this is the note's train, after some number of its pulses.
pub spec fn Train.is_from(self, numbered: Numbered, limits: Limits) -> Bool {
  opaque

  whole = Train(numbered, limits)
  self == Train { ..whole, next: @next } and any beat: Size { @next == whole.next + beat * @period }
}

pub spec fn Train.has_pulses(self) -> Bool { @next < @end <= last_time * ticks_per_micro }

// How many of the pulses that are left are due in a stretch of time, in microseconds.
pub spec fn Train.pulses_between(self, from: Int, to: Int) -> Int {
  opaque

  claim result >= 0

  max(0, @pulses_before(to) - @pulses_before(from))
}

spec fn Train.pulses_before(self, time: Int) -> Int {
  periods_in(min(time * ticks_per_micro, @end) - @next, @period)
}

// How many periods start within this many ticks.
spec fn periods_in(ticks: Int, period: Period) -> Int {
  if ticks <= 0 { 0 } else { (ticks - 1) / period + 1 }
}

// How many of the pulses that are left are due before `now`.
pub fn Train.backlog(self, now: Time) -> Size {
  claim never panics
  claim result == @pulses_between(0, now)

  max(0, min(now * ticks_per_micro, @end) - @next).ceil_div(@period)
}

pub fn Train.due(self) -> Int { @next / ticks_per_micro }

pub spec fn Train.turn(self) -> Turn { Turn { due: @due(), note: @note } }

pub fn Train.request(self) -> Request {
  due = @due()
  after = @next + @period
  until_next = if after < @end { u32(after / ticks_per_micro - due) } else { no_next }
  Request { note: @note, due, width: @width, patience: u32(@patience), until_next }
}

// A fraction of a microsecond doesn't break a tie.
pub fn Train.is_before(self, other: Train) -> Bool {
  @due() < other.due() or (@due() == other.due() and @note < other.note)
}
