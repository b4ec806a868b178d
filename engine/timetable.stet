// Counts the pulses that a score has asked for so far, whatever became of them.

part proofs/timetable

import ./score { Note, Time, max_pulses, pulses_before, pulses_in }

pub type Timetable {
  // The first `ended` are over. Those from `started` on have yet to start, and are in order.
  notes: List<Note>,
  ended: Size = 0,
  started: Size = 0,

  // The pulses of the notes that are over.
  ended_pulses: Size = 0,

  pub readonly score: ProofOnly<List<Note>>,
  pub readonly now: ProofOnly<Time> = proof_only(0),
}
  claim @ended <= @started <= @notes.size and is_permutation(@notes, @score)
  claim pulses_in(@score) <= max_pulses
  claim every note in @notes[..@ended] { note.end() <= @now }
  claim @ended_pulses == pulses_in(@notes[..@ended])
  claim every later in @started..@notes.size {
    every earlier in @started..later { @notes[earlier].start <= @notes[later].start }
  }

pub fn Timetable.new(notes: [Note]) -> Timetable {
  proved require pulses_in(notes) <= max_pulses

  claim result.score == notes and result.now == 0

  var queue = copy notes
  queue.sort_by_int(note => note.start)
  Timetable { notes: queue, score: proof_only(notes) }
}

// Returns how many pulses are due before `now`, which never goes back. It only looks at the notes
// that have sounded since the last call.
pub fn Timetable.move_to(edit self, now: Time) -> Size {
  proved require @now <= now

  claim never panics
  claim terminates
  claim result == pulses_before(@score, now) and @score == old @score and @now == now

  while @notes.get(@started) is some(note) and note.start < now {
    decreases @notes.size - @started

    @started += 1
  }

  var sounding_pulses = 0
  for at in @ended..@started {
    invariant @ended <= at and is_permutation(@notes, @score)

    // A swap only moves notes that have started, and puts one that's over among the first.
    invariant @notes[@started..] == (old @notes)[@started..]

    // These are never looked at again.
    invariant every note in @notes[..@ended] { note.end() <= now }
    invariant @ended_pulses == pulses_in(@notes[..@ended])
    invariant @ended_pulses + sounding_pulses == pulses_before(@notes[..at], now)

    spec before = @notes
    note = @notes[at]
    proof fit_in_a_count(@notes, at + 1, now)
    prove pulses_before(@notes[..at + 1], now)
      == pulses_before(@notes[..at], now) + note.pulses_before(now)
    if note.end() > now {
      sounding_pulses += note.pulses_before(now)
    } else {
      @ended_pulses += note.pulse_count()
      @notes.swap(@ended, at)
      proof ask_the_same(before, @notes, @ended, at, now)
      @ended += 1
    }
  }

  proof fit_in_a_count(@notes, @started, now)
  proof only_the_started_ask(@notes, @started, @score, now)
  @now = proof_only(now)
  @ended_pulses + sounding_pulses
}
