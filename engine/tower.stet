// Schedules one tower, by fitting its accompaniment into the gaps in its melody.

part proofs/tower

import ./coil {
  Burst, Coil, are_playable, count_between, heat_between, is_rested, last_start, most_by_limits,
  room_is_enough,
}
import ./lookahead { Lookahead, first_starts_earliest }
import ./melody { Melody }
import ./numbering { Numbered, of_part, unnumbered }
import ./pacer { Pacer }
import ./pulse { Pulse, bursts_of, due_between }
import ./rig { Limits, Width }
import ./score { Note, Part, Time, last_time, max_pulses, pulses_before, pulses_in, pulses_in_part }
import ./train { Request, Turn }
import ./trains { Trains, most_by_notes, room_for }
import ./voices { fit_the_voices }

pub type Tower {
  pub readonly coil: Coil,

  // The pulse that `fire_next` will fire.
  pub readonly upcoming: Pulse? = none,

  lookahead: Lookahead,
  accompaniment: Trains,
  accompaniment_pacer: Pacer,
  accompaniment_dropped: Size = 0,
  pub readonly notes: ProofOnly<List<Numbered>>,
}
  claim @lookahead.limits == @coil.limits and @accompaniment.limits == @coil.limits
  claim @lookahead.notes() == of_part(@notes, :melody)
  claim @accompaniment.notes == of_part(@notes, :accompaniment) and @accompaniment.is_settled()
  claim @lookahead.fired == @coil.history() and @lookahead.room() == @coil.room()
  claim @coil.room() >= min(
    most_by_limits(@coil.limits),
    most_by_notes(@lookahead.notes(), @coil.limits)
      + most_by_notes(@accompaniment.notes, @coil.limits),
  )
  claim are_few_enough(@lookahead.booked(), extra(@upcoming), @lookahead.notes(), @accompaniment)
  claim @all_dropped() + @pending() + @coil.history().size
    == pulses_in(unnumbered(@notes))
    <= max_pulses
  claim if @to_come().first() is some(pulse) { @coil.ready <= pulse.start }
  claim if @accompaniment.peek() is some(request) {
    @lookahead.now <= max(request.due, @coil.ready)
  }
  claim if @upcoming is some(pulse) {
    pulse.is_from(@notes, @coil.limits) and can_follow(pulse, @lookahead, @coil.ready)
  }
  claim if @upcoming is some(pulse) and @accompaniment.peek() is some(request) {
    pulse.start < request.due + @coil.limits.longest_wait()
  }
  claim if @upcoming is some(pulse) and pulse.part is :accompaniment {
    @accompaniment.has_reached(pulse.request.turn())
  }

// The melody that the tower has yet to fire.
pub spec fn Tower.to_come(self) -> [Pulse] { @lookahead.to_come() }

// How many pulses have yet to be fired or dropped.
pub spec fn Tower.pending(self) -> Int {
  claim result >= 0

  @lookahead.pending() + @accompaniment.pending() + extra(@upcoming).size
}

// How many of those are due in a stretch of time.
pub spec fn Tower.pending_between(self, from: Time, to: Time) -> Int {
  @lookahead.pending_between(from, to)
    + @accompaniment.pending_before(to)
    - @accompaniment.pending_before(from)
    + if @upcoming?.part == :accompaniment { due_between(@upcoming, from, to) } else { 0 }
}

pub spec fn Tower.all_dropped(self) -> Int { @lookahead.dropped() + @accompaniment_dropped }

// How many accompaniment pulses have been dropped, or have yet to be fired or dropped.
pub spec fn Tower.unfired_accompaniment(self) -> Int {
  @accompaniment_dropped + @accompaniment.pending() + extra(@upcoming).size
}

// Whether none of a part's pulses that are still to be fired comes before this turn.
pub spec fn Tower.has_reached(self, part: Part, turn: Turn) -> Bool {
  opaque

  if part is :melody {
    @to_come().first() is not some(pulse) or turn <= pulse.request.turn()
  } else if @upcoming is some(pulse) and pulse.part is :accompaniment {
    turn <= pulse.request.turn()
  } else {
    @accompaniment.has_reached(turn)
  }
}

// Whether a tower has gone on from an earlier state by firing this pulse in its turn.
pub spec fn Tower.took_in_turn(self, pulse: Pulse, before: Tower) -> Bool {
  opaque

  @has_reached(pulse.part, pulse.request.turn()) and every part: Part {
    every turn: Turn {
      if before.has_reached(part, turn) {
        @has_reached(part, turn) and (part != pulse.part or turn <= pulse.request.turn())
      }
    }
  }
}

// Whether the tower has chosen its next pulse, if it has any, as it has between two public calls.
pub spec fn Tower.is_scheduled(self) -> Bool {
  @upcoming is not none or (@pending() == 0 and @to_come().size == 0)
}

pub fn Tower.new(notes: [Numbered], limits: Limits) -> Tower {
  proved require every part: Part { fit_the_voices(of_part(notes, part)) }
  proved require pulses_in(unnumbered(notes)) <= max_pulses

  claim result.coil.limits == limits and result.coil.history().size == 0 and result.notes == notes
  claim result.all_dropped() + result.pending() == pulses_in(unnumbered(notes))
  claim result.unfired_accompaniment() == pulses_in_part(unnumbered(notes), :accompaniment)
  claim result.is_scheduled() and result.to_come() == Melody(of_part(notes, :melody), limits).plan()
  claim every from: Time {
    every to in from..=last_time {
      result.pending_between(from, to)
        <= pulses_before(unnumbered(notes), to) - pulses_before(unnumbered(notes), from)
    }
  }

  proof parts_add_up(notes, limits)
  room = room_for(notes, limits)
  accompaniment = Trains(notes.filter(each => each.note.part is :accompaniment), limits)
  var tower = Tower {
    coil: Coil(limits, room),
    lookahead: Lookahead(notes.filter(each => each.note.part is :melody), limits, room),
    accompaniment_pacer: Pacer(accompaniment, limits.window),
    accompaniment,
    notes: proof_only(notes),
  }

  tower.schedule()
  tower
}

// Fires the next pulse, or returns none if the notes are over.
pub fn Tower.fire_next(edit self) -> Pulse? {
  claim never allocates
  claim never panics
  claim terminates
  claim @coil.limits == old @coil.limits and @notes == old @notes and result == old @upcoming
  claim @all_dropped() >= (old self).all_dropped()
  claim @all_dropped() + @pending() + Int(result is not none)
    == (old self).all_dropped() + (old self).pending()
  claim @unfired_accompaniment() + Int(result?.part == :accompaniment)
    == (old self).unfired_accompaniment()
  claim every from: Time {
    every to in from..=last_time {
      @pending_between(from, to) + due_between(result, from, to)
        <= (old self).pending_between(from, to)
    }
  }

  claim if result is none { identical(self, old self) } else { @is_scheduled() }
  claim if result is some(pulse) and @upcoming is some(next) { pulse.start < next.start }
  claim if result is some(pulse) { @took_in_turn(pulse, old self) }
  claim @coil.history()
    == if result is some(pulse) {
      (old @coil).history() + [Burst { start: pulse.start, width: pulse.width }]
    } else {
      (old @coil).history()
    }

  // The melody is fired just as it was planned, and accompaniment leaves that plan alone.
  claim (old self).to_come()
    == if result is some(pulse) and pulse.part is :melody {
      [pulse] + @to_come()
    } else {
      @to_come()
    }

  pulse = try @upcoming
  spec booked = @lookahead.booked()
  @upcoming = none
  @lookahead.move_to(pulse.start)

  // Accompaniment that follows the melody shares windows with it. Its own opened as it was placed.
  if pulse.part is :melody {
    @accompaniment_pacer.open_window(pulse.start, @accompaniment, @lookahead.budget())
  }

  @lookahead.record(pulse)
  proof is_let_through(
    @coil.history(),
    pulse.burst(),
    @lookahead.to_come(),
    @coil.limits,
    @coil.room(),
  )
  @coil.cool_until(pulse.start)
  @coil.fire(pulse.width)
  proof are_still_few_enough(
    booked,
    pulse,
    @lookahead.booked(),
    old @lookahead.fired,
    (old self).to_come(),
    @lookahead.notes(),
    @accompaniment,
  )

  // Scheduling goes back on no turn, so this still holds after it.
  prove @took_in_turn(pulse, old self)
  @schedule()
  pulse
}

pub fn Tower.dropped(self, part: Part) -> Size {
  match part {
    :melody => @lookahead.dropped()
    :accompaniment => @accompaniment_dropped
  }
}

// How many pulses are due before `now`, and have yet to be fired or dropped.
pub fn Tower.backlog(self, now: Time) -> Size {
  proved require @is_scheduled()

  claim never panics
  claim terminates
  claim result == @pending_between(0, now) <= @pending()
  claim if now == last_time { result == @pending() }
  claim if @upcoming is not some(pulse) or now + @coil.limits.longest_wait() <= pulse.start + 1 {
    result == 0
  }

  // A melody pulse stays in the lookahead until it's fired.
  is_waiting = @upcoming is some(pulse) and pulse.part is :accompaniment and pulse.request.due < now
  @lookahead.backlog(now) + @accompaniment.backlog(now) + Int(is_waiting)
}

// Chooses the upcoming pulse. That's the accompaniment's first that isn't dropped, unless it has to
// wait for the melody's next.
fn Tower.schedule(edit self) {
  proved require @upcoming is none

  claim never panics
  claim terminates
  claim @is_scheduled() and @has_only_planned_since(old self)

  deadline = @lookahead.next_melody()?.start else Int.max_value()
  while @accompaniment.peek() is some(request) {
    invariant @upcoming is none and @has_only_planned_since(old self)
    decreases @accompaniment.pending()

    match @place(request, deadline) {
      :fire(pulse) => return @choose_accompaniment(pulse)
      :wait => break
      :drop => @drop_accompaniment()
    }
  }

  pulse = @lookahead.next_melody() else return
  proof is_from_the_whole(pulse, @notes, @coil.limits)
  @upcoming = pulse
}

// What becomes of a pulse of accompaniment. One that waits is placed again after the melody's next.
type Placement = fire(Pulse) | wait | drop

// Decides what becomes of the accompaniment's next pulse, if the melody's starts at `deadline`.
fn Tower.place(edit self, request: Request, deadline: Int) -> Placement {
  proved require @upcoming is none and @accompaniment.peek() == request
  proved require deadline == (@to_come().first()?.start else Int.max_value())

  claim never panics
  claim terminates
  claim @has_only_planned_since(old self)
  claim if result is :fire(pulse) { @has_a_gap_for(pulse) }
  claim if result is :wait { deadline < request.due + @coil.limits.longest_wait() }

  rest = @coil.limits.rest
  start = request.earliest_start(@coil.ready) else return :drop
  if start >= deadline { return :wait }

  @lookahead.move_to(start)
  @accompaniment_pacer.open_window(start, @accompaniment, @lookahead.budget())
  paced = @accompaniment_pacer.paced(request.width)
  width = Width.of(min(paced, @lookahead.spare_heat())) else return :drop

  // It isn't narrowed to fit before the melody's pulse, as that would change the note's tone.
  if start + width + rest > deadline { return :wait }
  if request.would_hold_up_its_note(start, width, rest) { return :drop }
  :fire(Pulse { request, part: :accompaniment, start, width })
}

fn Tower.choose_accompaniment(edit self, pulse: Pulse) {
  proved require @upcoming is none and @has_a_gap_for(pulse)

  claim never panics
  claim terminates
  claim @has_only_planned_since(old self) and @upcoming == pulse

  prove pulse.is_from(@notes, @coil.limits)
  @accompaniment.advance()
  prove are_few_enough(@lookahead.booked(), [pulse.burst()], @lookahead.notes(), @accompaniment)
  proof fits_in(@lookahead, pulse.burst(), @accompaniment)
  @upcoming = pulse
}

fn Tower.drop_accompaniment(edit self) {
  proved require @upcoming is none and @accompaniment.peek() is not none

  claim never panics
  claim terminates
  claim @has_only_planned_since(old self)
  claim @accompaniment.pending() < (old @accompaniment).pending()

  @accompaniment.advance()
  @accompaniment_dropped += 1
}
