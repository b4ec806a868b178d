// Notes, and the times at which they ask for pulses.

import ./rig { Limits, Side, Width }

// A year is as long as a score's arithmetic has room for. See `Ticks`.
pub const year = 365 * 24 * 3600 * 1_000_000

// A time or a duration in a score, in microseconds.
pub type Micros = Int where 0 <= it <= year

// The longest note can start after a year, so every pulse is due before this.
pub const last_time = 2 * year

// A moment in a show.
pub type Time = Int where 0 <= it <= last_time

// A score may ask for as many pulses as a count can hold.
pub const max_pulses = 1 << 56

// As in MIDI, 60 is middle C and 69 is the A at 440 Hz.
pub type Key = Int where 0 <= it <= 127
pub type Velocity = Int where 1 <= it <= 127
pub type Part = melody | accompaniment

pub data Note {
  start: Micros,
  length: Micros,
  key: Key,
  velocity: Velocity = 127,
  part: Part = :melody,

  // The only tower that may play the note. With none, it's free to go to either.
  pin: Side? = none,
}

// Whole microseconds would put high notes out of tune, so a note keeps time in 65,536ths of one.
pub const ticks_per_micro = 1 << 16
pub type Ticks = Int where 0 <= it <= 3 * year * ticks_per_micro
pub type Period = Int where ticks_per_micro <= it <= 1_000_000 * ticks_per_micro

// These are rounded up, or a beat that belongs at a note's end could fall just inside the note.
const periods: List<Period> = List.filled_by(128, key => {
  hertz = 440.0 * (F64(key - 69) / 12.0).exp2()
  (1_000_000.0 * F64(ticks_per_micro) / hertz).ceil().to_int() else panic("a period is finite")
})

internal fn Note.end(self) -> Int { @start + @length }

internal fn Note.can_play_on(self, side: Side) -> Bool { @pin is none or @pin == side }

// The width that the note's pulses have on a tower, if nothing is in their way.
internal fn Note.width_on(self, limits: Limits) -> Width {
  (limits.full_width * @velocity).ceil_div(127)
}

// The time from one pulse to the next, in ticks.
internal fn Note.period(self) -> Period { periods[@key] }

// The most pulses that the note asks for in a stretch of this many microseconds.
internal fn Note.pulses_within(self, span: Micros) -> Size {
  (min(span, @length) * ticks_per_micro).ceil_div(@period())
}

pub fn Note.pulse_count(self) -> Size { @pulses_within(@length) }

// How many of the note's pulses are due before a time.
internal fn Note.pulses_before(self, time: Time) -> Size {
  if time <= @start { 0 } else { @pulses_within(min(time - @start, @length)) }
}

// Whether a time is a whole number of periods after the note's start, and before its end. It's
// rounded down to a microsecond.
pub spec fn Note.has_beat_at(self, time: Int) -> Bool {
  any beat: Size {
    beat * @period() < @length * ticks_per_micro
      and time == @start + beat * @period() / ticks_per_micro
  }
}

// How many pulses the notes ask for.
pub spec fn pulses_in(notes: [Note]) -> Int { notes.sum(note => note.pulse_count()) }

// How many of those are one part's.
pub spec fn pulses_in_part(notes: [Note], part: Part) -> Int {
  notes.sum(note => if note.part == part { note.pulse_count() } else { 0 })
}

// How many of them are due before a time.
pub spec fn pulses_before(notes: [Note], time: Time) -> Int {
  notes.sum(note => note.pulses_before(time))
}
