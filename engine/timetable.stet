// Counts the pulses that a score has asked for so far, whatever became of them.

import ./score { Note }

pub type Timetable {
  // The first `ended` are over. Those from `started` on have yet to start, and are in order.
  notes: List<Note>,
  ended: Size = 0,
  started: Size = 0,

  // The pulses of the notes that are over.
  ended_pulses: Size = 0,
}

pub fn Timetable.new(notes: [Note]) -> Timetable {
  var queue = copy notes
  queue.sort_by_int(note => note.start)
  Timetable { notes: queue }
}

// Returns how many pulses are due before `now`, which never goes back. It only looks at the notes
// that have sounded since the last call.
pub fn Timetable.move_to(edit self, now: Size) -> Size {
  while @notes.get(@started) is some(note) and note.start < now { @started += 1 }

  var sounding_pulses = 0
  for at in @ended..@started {
    note = @notes[at]
    if note.end() > now {
      sounding_pulses += note.pulses_before(now)
    } else {
      @ended_pulses += note.pulse_count()
      @notes.swap(@ended, at)
      @ended += 1
    }
  }

  @ended_pulses + sounding_pulses
}
