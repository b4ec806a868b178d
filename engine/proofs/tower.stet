// Why the coil is always rested, and has the heat, for a pulse that the tower has scheduled.

part of tower

// The pulse that's been scheduled, unless the lookahead has it booked already.
spec fn extra(upcoming: Pulse?) -> [Burst] {
  if upcoming is some(pulse) and pulse.part is :accompaniment { [pulse.burst()] } else { [] }
}

// No window holds more pulses than the melody can ask for, and the accompaniment has asked for.
spec fn are_few_enough(
  booked: [Burst],
  more: [Burst],
  melody: [Numbered],
  accompaniment: Trains,
) -> Bool {
  limits = accompaniment.limits
  every from: Int {
    count_between(booked, from, from + limits.window)
        + count_between(more, from, from + limits.window)
      <= most_by_notes(melody, limits) + accompaniment.passed_near(from)
  }
}

// A pulse can be fired next if it's the melody's next, or can be played before all of the melody.
spec fn can_follow(pulse: Pulse, lookahead: Lookahead, ready: Int) -> Bool {
  to_come = lookahead.to_come()
  max(ready, lookahead.now) <= pulse.start
    and (to_come.size == 0 or pulse.start <= to_come[0].start)
    and if pulse.part is :melody {
      to_come.first() == pulse
    } else {
      are_playable(
        lookahead.fired + [pulse.burst()] + bursts_of(to_come),
        lookahead.limits,
        lookahead.room(),
      )
    }
}

// Whether nothing has been fired since an earlier state, though pulses may have been dropped.
spec fn Tower.has_only_planned_since(self, before: Tower) -> Bool {
  identical(@coil, before.coil)
    and @notes == before.notes
    and @to_come() == before.to_come()
    and @all_dropped() >= before.all_dropped()
    and @unfired_accompaniment() == before.unfired_accompaniment()
    and (every part: Part {
      every turn: Turn {
        if before.has_reached(part, turn) { @has_reached(part, turn) }
      }
    })
    and every from: Time {
      every to in from..=last_time {
        @pending_between(from, to) <= before.pending_between(from, to)
      }
    }
}

// Whether this is the accompaniment's next pulse, in a place where the melody leaves it the time
// and the heat.
spec fn Tower.has_a_gap_for(self, pulse: Pulse) -> Bool {
  opaque

  limits = @coil.limits
  @accompaniment.peek() == pulse.request
    and pulse.part is :accompaniment
    and pulse.suits_its_request(limits.rest)
    and @coil.ready <= pulse.start == @lookahead.now
    and (if @to_come().first() is some(next) {
      pulse.start + pulse.width + limits.rest <= next.start
    })
    and every from: Int {
      if pulse.start - limits.window < from <= pulse.start {
        heat_between(@lookahead.booked(), from, from + limits.window) + pulse.width
          <= limits.allowance
      }
    }
}

proof fn parts_add_up(notes: [Numbered], limits: Limits) {
  spec all = unnumbered(notes)
  spec melody = unnumbered(of_part(notes, :melody))
  spec accompaniment = unnumbered(of_part(notes, :accompaniment))
  claim pulses_in(all) == pulses_in(melody) + pulses_in(accompaniment)
  claim pulses_in(melody) >= 0
    and pulses_in(accompaniment) == pulses_in_part(all, :accompaniment) >= 0
  claim every time: Time {
    pulses_before(all, time) == pulses_before(melody, time) + pulses_before(accompaniment, time)
  } by {
    parts_split_the_pulses(all, time)
  }

  spec most_accompaniment = most_by_notes(of_part(notes, :accompaniment), limits)
  claim most_by_notes(notes, limits)
    == most_by_notes(of_part(notes, :melody), limits) + most_accompaniment
  claim most_accompaniment >= 0

  // Counting is easier once the numbers are out of the way.
  prove melody == all.filter(note => note.part is :melody)
  prove accompaniment == all.filter(note => note.part is :accompaniment)
}

proof fn parts_split_the_pulses(notes: [Note], time: Time) {
  claim pulses_before(notes, time)
    == pulses_before(notes.filter(note => note.part is :melody), time)
      + pulses_before(notes.filter(note => note.part is :accompaniment), time)
}

proof fn is_from_the_whole(pulse: Pulse, notes: [Numbered], limits: Limits) {
  require pulse.is_from(of_part(notes, :melody), limits)

  claim pulse.is_from(notes, limits)
}

proof fn fits_in(lookahead: Lookahead, new: Burst, accompaniment: Trains) {
  spec limits = lookahead.limits
  spec fired = lookahead.fired
  spec ahead = bursts_of(lookahead.to_come())
  spec most = most_by_notes(lookahead.notes(), limits) + most_by_notes(accompaniment.notes, limits)

  require accompaniment.limits == limits, lookahead.room() >= min(most_by_limits(limits), most)
  require are_few_enough(lookahead.booked(), [new], lookahead.notes(), accompaniment)
  require every burst in fired { burst.start + burst.width + limits.rest <= new.start }
  require if lookahead.to_come().first() is some(next) {
    new.start + new.width + limits.rest <= next.start
  }

  require every from: Int {
    if new.start - limits.window < from <= new.start {
      heat_between(lookahead.booked(), from, from + limits.window) + new.width <= limits.allowance
    }
  }

  claim are_playable(fired + [new] + ahead, limits, lookahead.room())

  first_starts_earliest(fired, lookahead.to_come(), limits, lookahead.room())
  rests_between(fired, new, ahead, limits.rest)
  room_is_enough(fired + [new] + ahead, limits, lookahead.room(), most)
}

proof fn rests_between(fired: [Burst], new: Burst, ahead: [Burst], rest: Int) {
  require is_rested(fired + ahead, rest)
  require every burst in fired { burst.start + burst.width + rest <= new.start }
  require every burst in ahead { new.start + new.width + rest <= burst.start }

  claim is_rested(fired + [new] + ahead, rest)
}

proof fn is_let_through(fired: [Burst], new: Burst, to_come: [Pulse], limits: Limits, room: Int) {
  require 0 <= new.start <= last_start,
    are_playable(fired + [new] + bursts_of(to_come), limits, room)

  spec from = new.start + 1 - limits.window
  claim count_between(fired, from, new.start + 1) < room
  claim heat_between(fired, from, new.start + 1) + new.width <= limits.allowance
  claim if to_come.first() is some(next) { new.start + new.width + limits.rest <= next.start }

  spec booked = fired + [new] + bursts_of(to_come)
  prove heat_between(booked, from, from + limits.window) <= limits.allowance
}

proof fn are_still_few_enough(
  before: [Burst],
  pulse: Pulse,
  after: [Burst],
  fired: [Burst],
  to_come: [Pulse],
  melody: [Numbered],
  accompaniment: Trains,
) {
  require before == fired + bursts_of(to_come),
    pulse.part is :accompaniment or to_come.first() == pulse
  require after
    == fired
      + [pulse.burst()]
      + bursts_of(if pulse.part is :melody { to_come[1..] } else { to_come })
  require are_few_enough(before, extra(pulse), melody, accompaniment)

  claim are_few_enough(after, [], melody, accompaniment)
}
