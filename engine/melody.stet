// Plans one tower's melody. It knows nothing of the accompaniment, which has to fit around it.

part proofs/melody

import ./coil { Burst, Coil, count_between, is_rested, is_within_allowance, most_by_limits }
import ./numbering { Numbered, unnumbered }
import ./pacer { Pacer }
import ./pulse { Pulse, are_in_turn, bursts_of, due_between }
import ./rig { Limits, Width }
import ./score { Time, last_time, max_pulses, pulses_before, pulses_in }
import ./train { Request, Turn }
import ./trains { Trains, most_by_notes, room_for }
import ./voices { fit_the_voices }

pub type Melody {
  trains: Trains,
  pacer: Pacer,

  // Stands in for the tower, as it would be if it played nothing else.
  rehearsal: Coil,

  pub readonly dropped: Size = 0,
}
  claim @trains.is_settled()
  claim @dropped + @pending() + @rehearsal.history().size
    == pulses_in(unnumbered(@notes()))
    <= max_pulses
  claim @rehearsal.room() >= min(most_by_limits(@limits()), most_by_notes(@notes(), @limits()))
  claim every from: Int {
    count_between(@rehearsal.history(), from, from + @limits().window) <= @trains.passed_near(from)
  }
  claim @trains.limits == @limits() and every each in @notes() { each.note.part is :melody }

pub spec fn Melody.notes(self) -> [Numbered] { @trains.notes }
pub spec fn Melody.limits(self) -> Limits { @rehearsal.limits }

pub spec fn Melody.history(self) -> [Burst] { @rehearsal.history() }

// How many pulses have yet to be planned or dropped.
pub spec fn Melody.pending(self) -> Int { @trains.pending() }

pub spec fn Melody.pending_between(self, from: Time, to: Time) -> Int {
  @trains.pending_before(to) - @trains.pending_before(from)
}

// Whether none of those comes before this turn.
pub spec fn Melody.has_reached(self, turn: Turn) -> Bool { @trains.has_reached(turn) }

pub fn Melody.new(notes: [Numbered], limits: Limits) -> Melody {
  proved require fit_the_voices(notes) and pulses_in(unnumbered(notes)) <= max_pulses
  proved require every each in notes { each.note.part is :melody }

  claim result.notes() == notes and result.limits() == limits
  claim result.dropped == 0 and result.pending() == pulses_in(unnumbered(notes))
  claim every from: Time {
    every to: Time {
      result.pending_between(from, to)
        == pulses_before(unnumbered(notes), to) - pulses_before(unnumbered(notes), from)
    }
  }

  trains = Trains(notes, limits)
  Melody {
    pacer: Pacer(trains, limits.window),
    trains,
    rehearsal: Coil(limits, room_for(notes, limits)),
  }
}

// Returns the next pulse that can be played, and counts those before it that can't.
pub fn Melody.next(edit self) -> Pulse? {
  claim never allocates
  claim never panics
  claim terminates
  claim @dropped >= old @dropped and (result is not none or @pending() == 0)
  claim @dropped + @pending() + Int(result is not none) == old @dropped + (old self).pending()
  claim @notes() == (old self).notes() and @limits() == (old self).limits()
  claim if result is some(pulse) { pulse.is_from(@notes(), @limits()) }
  claim every from: Time {
    every to in from..=last_time {
      @pending_between(from, to) + due_between(result, from, to)
        <= (old self).pending_between(from, to)
    }
  }

  // Pulses come in their turns.
  claim if result is some(pulse) {
    @has_reached(pulse.request.turn()) and every turn: Turn {
      if (old self).has_reached(turn) { turn <= pulse.request.turn() }
    }
  }

  claim @history()
    == if result is some(pulse) {
      (old self).history() + [pulse.burst()]
    } else {
      (old self).history()
    }

  while @trains.peek() is some(request) {
    invariant every from: Time {
      every to in from..=last_time {
        @pending_between(from, to) <= (old self).pending_between(from, to)
      }
    }

    invariant every turn: Turn {
      if (old self).has_reached(turn) { @has_reached(turn) }
    }

    decreases @pending()

    placed = @place(request)
    @trains.advance()
    if placed is some(pulse) {
      @rehearsal.fire(pulse.width)
      return pulse
    }

    @dropped += 1
  }

  none
}

// Decides when the next pulse fires, and how wide. It returns none, so that the pulse is dropped,
// if it can't wait for the tower, if there's no heat for it, or if it would hold up its note.
fn Melody.place(edit self, request: Request) -> Pulse? {
  proved require @trains.peek() == request

  claim never panics
  claim terminates
  claim @history() == (old self).history() and @limits() == (old self).limits()
  claim if result is some(pulse) {
    pulse.request == request and pulse.part is :melody and pulse.suits_its_request(@limits().rest)
  }

  claim if result is some(pulse) {
    @rehearsal.is_cooled()
      and @rehearsal.ready == pulse.start
      and pulse.width <= @rehearsal.spare_heat()
  }

  start = try request.earliest_start(@rehearsal.ready)

  @rehearsal.cool_until(start)
  @pacer.open_window(start, @trains, @rehearsal.limits.allowance)
  paced = @pacer.paced(request.width)
  width = try Width.of(min(paced, @rehearsal.spare_heat()))

  if request.would_hold_up_its_note(start, width, @rehearsal.limits.rest) { return none }
  Pulse { request, part: :melody, start, width }
}

// How many pulses are due before `now`, and have yet to be planned or dropped.
pub fn Melody.backlog(self, now: Time) -> Size {
  claim never panics
  claim terminates
  claim result == @pending_between(0, now) <= @pending()
  claim if now == last_time { result == @pending() }
  claim if @has_reached(Turn { due: now, note: 0 }) or @pending() == 0 { result == 0 }

  @trains.backlog(now)
}

// The pulses that `next` will return, from now until the end.
pub spec fn Melody.plan(self) -> [Pulse] {
  opaque

  decreases @pending()

  var later = self
  pulse = later.next() else return []
  [pulse] + later.plan()
}
