// Works out how much heat the melody can spare.
//
// An accompaniment pulse shares windows with melody that's still to come, so the melody is planned
// a whole window ahead. The pulse may have what's left of the hottest window that it's in. Only
// windows that start on a pulse can be the hottest, and a monotonic queue finds it in constant
// time, amortized.

part proofs/lookahead

import ./coil {
  Burst, are_playable, count_between, heat_between, last_start, most_by_limits, room_is_enough,
}
import ./melody { Melody, plan_is_in_turn, plan_keeps_the_limits }
import ./numbering { Numbered, unnumbered }
import ./pulse { Pulse, are_in_turn, bursts_of, due_between }
import ./rig { Limits }
import ./ring { Ring }
import ./score { Time, last_time, max_pulses, pulses_before, pulses_in }
import ./train { Request }
import ./trains { most_by_notes }
import ./voices { fit_the_voices }

// The window that starts on a fired pulse. Its heat is `offset + accompaniment_heat`, so that an
// accompaniment pulse heats every open window with one addition.
data Window { start: Int, offset: Int }

pub type Lookahead {
  pub readonly limits: Limits,
  melody: Melody,

  // The melody that starts within a window from now, the sum of its widths, and the pulse after it.
  coming: Ring<Pulse>,
  coming_heat: Size = 0,
  beyond: Pulse?,

  // The open windows that may yet be the hottest. Each is older and hotter than the next.
  windows: Ring<Window>,
  accompaniment_heat: Size = 0,

  pub readonly now: ProofOnly<Int> = proof_only(0),
  pub readonly fired: ProofOnly<List<Burst>> = proof_only([]),
}
  claim @melody.limits() == @limits and @coming.capacity() == @windows.capacity()
  claim every pulse in @to_come() {
    pulse.is_from(@notes(), @limits) and pulse.part is :melody and @now <= pulse.start
  }
  claim are_playable(@booked(), @limits, @room())
  claim 0 <= @now <= last_start and every burst in @fired { burst.start <= @now }
  claim every pulse in @coming.items() { pulse.start < @now + @limits.window }
  claim @coming_heat == @coming.items().sum(pulse => pulse.width)
  claim @beyond is not none or @melody.pending() == 0
  claim are_in_turn(@to_come())
  claim if @beyond is some(pulse) { @melody.has_reached(pulse.request.turn()) }
  claim @melody.pending() + @coming.size + Int(@beyond is not none) <= max_pulses
  claim @accompaniment_heat <= if @fired.last() is some(last) { last.start + last.width } else { 0 }
  claim are_open(@windows.items(), @now, @limits.window)
  claim are_hottest(@windows.items(), @accompaniment_heat, @fired, @booked(), @now, @limits.window)

pub spec fn Lookahead.notes(self) -> [Numbered] { @melody.notes() }
pub spec fn Lookahead.room(self) -> Int { @coming.capacity() }

// All of the melody that hasn't been fired, whether or not it has been planned yet.
pub spec fn Lookahead.to_come(self) -> [Pulse] { @coming.items() + starting_with(@beyond, @melody) }

// What the tower would fire in the whole show, if it took no more accompaniment.
pub spec fn Lookahead.booked(self) -> [Burst] { @fired + bursts_of(@to_come()) }

// How many of the melody's pulses have yet to be fired or dropped.
pub spec fn Lookahead.pending(self) -> Int {
  @coming.size + Int(@beyond is not none) + @melody.pending()
}

// How many of those are due in a stretch of time.
pub spec fn Lookahead.pending_between(self, from: Time, to: Time) -> Int {
  @coming.items().count(pulse => from <= pulse.request.due < to)
    + due_between(@beyond, from, to)
    + @melody.pending_between(from, to)
}

// Whether the melody is planned a whole window ahead, and nothing has been fired yet at this
// moment.
pub spec fn Lookahead.is_ready(self) -> Bool {
  (@beyond is not some(pulse) or @now + @limits.window <= pulse.start)
    and every burst in @fired { burst.start < @now }
}

// No more than `room` pulses, of either part, may be fired in one window.
pub fn Lookahead.new(notes: [Numbered], limits: Limits, room: Size) -> Lookahead {
  proved require fit_the_voices(notes) and pulses_in(unnumbered(notes)) <= max_pulses
  proved require every each in notes { each.note.part is :melody }
  proved require room >= min(most_by_limits(limits), most_by_notes(notes, limits))

  claim result.notes() == notes and result.limits == limits and result.room() == room
  claim result.now == 0 and result.fired.size == 0
  claim result.to_come() == Melody(notes, limits).plan()
  claim result.dropped() + result.pending() == pulses_in(unnumbered(notes))
  claim every from: Time {
    every to in from..=last_time {
      result.pending_between(from, to)
        <= pulses_before(unnumbered(notes), to) - pulses_before(unnumbered(notes), from)
    }
  }

  claim every from: Int {
    count_between(result.booked(), from, from + limits.window) <= most_by_notes(notes, limits)
  }

  var melody = Melody(notes, limits)
  spec plan = melody.plan()
  proof plan_keeps_the_limits(melody)
  proof plan_is_in_turn(melody)
  prove melody.history() + bursts_of(plan) == bursts_of(plan)
  proof room_is_enough(bursts_of(plan), limits, room, most_by_notes(notes, limits))
  beyond = melody.next()
  request = Request { note: 0, due: 0, width: 1, patience: 0, until_next: 0 }
  Lookahead {
    limits,
    melody,
    beyond,
    coming: Ring(room, Pulse { request, part: :melody, start: 0, width: 1 }),
    windows: Ring(room, Window { start: 0, offset: 0 }),
  }
}

pub fn Lookahead.next_melody(self) -> Pulse? {
  claim result == @to_come().first()
  claim result is not none or @pending() == 0

  @coming.first() else @beyond
}

pub fn Lookahead.dropped(self) -> Size { @melody.dropped }

// How many of the melody's pulses are due before `now`, and have yet to be fired or dropped.
pub fn Lookahead.backlog(self, now: Time) -> Size {
  claim never panics
  claim terminates
  claim result == @pending_between(0, now) <= @pending()
  claim if now == last_time { result == @pending() }
  claim if @to_come().first() is not some(pulse) or now <= pulse.request.due { result == 0 }

  prove every pulse in @to_come() { 0 <= pulse.request.due < last_time }
  var count = 0
  while @coming.get(count) is some(pulse) and pulse.request.due < now {
    invariant count <= @coming.size
    invariant every early in @coming.items()[..count] { early.request.due < now }
    decreases @coming.size - count

    count += 1
  }

  proof are_due_first(@coming.items(), count, now)
  count + Int(@beyond is some(pulse) and pulse.request.due < now) + @melody.backlog(now)
}

// `now` may never go back, or pass the start of the next melody pulse.
pub fn Lookahead.move_to(edit self, now: Int) {
  proved require @now <= now <= last_start and every burst in @fired { burst.start < now }
  proved require if @to_come().first() is some(pulse) { now <= pulse.start }

  claim never panics
  claim terminates
  claim @notes() == (old self).notes() and @limits == old @limits and @room() == (old self).room()
  claim @now == now and @is_ready() and @fired == old @fired and @to_come() == (old self).to_come()
  claim @dropped() >= (old self).dropped()
    and @dropped() + @pending() == (old self).dropped() + (old self).pending()
  claim every from: Time {
    every to in from..=last_time {
      @pending_between(from, to) <= (old self).pending_between(from, to)
    }
  }

  spec to_come = @to_come()
  spec booked = @booked()
  proof first_starts_earliest(@fired, to_come, @limits, @room())
  while @beyond is some(pulse) and pulse.start < now + @limits.window {
    invariant @coming.items() + starting_with(@beyond, @melody) == to_come
    invariant every planned in @coming.items() { planned.start < now + @limits.window }
    invariant @coming_heat == @coming.items().sum(planned => planned.width)
    invariant if @beyond is some(last) { @melody.has_reached(last.request.turn()) }

    // Planning may drop a pulse, but never adds one to any stretch of time.
    invariant every from: Time {
      every to in from..=last_time {
        @coming.items().count(planned => from <= planned.request.due < to)
            + due_between(@beyond, from, to)
            + @melody.pending_between(from, to)
          <= (old self).pending_between(from, to)
      }
    }

    decreases @melody.pending() + Int(@beyond is not none)

    spec planner = @melody
    prove to_come == @coming.items() + [pulse] + planner.plan()
    proof fit_in_a_window(
      @fired,
      @coming.items() + [pulse],
      planner.plan(),
      now,
      @limits,
      @coming.capacity(),
    )
    @coming.push(pulse)
    @coming_heat += pulse.width
    @beyond = @melody.next()
    prove starting_with(@beyond, @melody) == planner.plan()
  }

  proof stay_hottest(
    @windows.items(),
    @accompaniment_heat,
    @fired,
    booked,
    @now,
    now,
    @limits.window,
  )
  while @windows.first() is some(oldest) and oldest.start + @limits.window <= now {
    invariant are_open(@windows.items(), @now, @limits.window)
      and @windows.capacity() == (old self).room()
    invariant are_hottest(
      @windows.items(),
      @accompaniment_heat,
      @fired,
      booked,
      now,
      @limits.window,
    )
    decreases @windows.size

    proof oldest_can_go(@windows.items(), @accompaniment_heat, @fired, booked, now, @limits.window)
    @windows.drop_first()
  }

  @now = proof_only(now)
}

// What the melody leaves of the allowance, in the window that starts now.
pub fn Lookahead.budget(self) -> Size {
  claim never panics
  claim result <= @limits.allowance

  proof fit_in_a_window(
    @fired,
    @coming.items(),
    starting_with(@beyond, @melody),
    @now,
    @limits,
    @room(),
  )
  @limits.allowance - @coming_heat
}

// The widest accompaniment pulse that can start now and leave the melody all that it planned on.
pub fn Lookahead.spare_heat(self) -> Size {
  proved require @is_ready()

  claim never panics
  claim every from: Int {
    if @now - @limits.window < from <= @now {
      heat_between(@booked(), from, from + @limits.window) + result <= @limits.allowance
    }
  }

  proof coming_fill_the_window(
    @fired,
    @coming.items(),
    starting_with(@beyond, @melody),
    @now,
    @limits,
    @room(),
  )
  proof first_is_hottest(
    @windows.items(),
    @accompaniment_heat,
    @fired,
    bursts_of(@to_come()),
    @now,
    @limits,
    @room(),
  )
  hottest = @windows.first() else return @budget()
  min(@budget(), @limits.allowance - (hottest.offset + @accompaniment_heat))
}

// Takes account of a pulse that starts now. If it's melody, it has to be `next_melody`.
pub fn Lookahead.record(edit self, pulse: Pulse) {
  proved require @is_ready() and pulse.start == @now
  proved require if pulse.part is :melody {
    @to_come().first() == pulse
  } else {
    are_playable(@fired + [pulse.burst()] + bursts_of(@to_come()), @limits, @room())
  }

  claim never panics
  claim terminates
  claim @notes() == (old self).notes() and @limits == old @limits and @room() == (old self).room()
  claim @now == old @now and @fired == old @fired + [pulse.burst()]
  claim @to_come()
    == if pulse.part is :melody { (old self).to_come()[1..] } else { (old self).to_come() }
  claim @dropped() == (old self).dropped()
    and @pending() == (old self).pending() - Int(pulse.part is :melody)
  claim every from: Time {
    every to: Time {
      @pending_between(from, to) + Int(pulse.part is :melody and from <= pulse.request.due < to)
        == (old self).pending_between(from, to)
    }
  }

  spec ahead = bursts_of(@to_come())
  spec later = if pulse.part is :melody { @to_come()[1..] } else { @to_come() }
  spec added = if pulse.part is :melody { 0 } else { pulse.width }
  spec windows = @windows.items()
  prove if pulse.part is :melody { ahead == [pulse.burst()] + bursts_of(later) }

  proof coming_fill_the_window(
    @fired,
    @coming.items(),
    starting_with(@beyond, @melody),
    @now,
    @limits,
    @room(),
  )
  proof has_a_place(
    windows,
    @accompaniment_heat,
    @fired,
    ahead,
    pulse.burst(),
    bursts_of(later),
    @limits,
    @room(),
  )

  offset = @coming_heat - @accompaniment_heat
  while @windows.last() is some(newest) and newest.offset <= offset {
    invariant @windows.size <= windows.size and @windows.items() == windows[..@windows.size]
    invariant every at in @windows.size..windows.size { windows[at].offset <= offset }
    decreases @windows.size

    @windows.drop_last()
  }

  proof takes_its_place(
    windows,
    @windows.size,
    Window { start: pulse.start, offset },
    @accompaniment_heat,
    added,
    @fired,
    ahead,
    pulse.burst(),
    bursts_of(later),
    @limits.window,
  )
  @windows.push(Window { start: pulse.start, offset })

  match pulse.part {
    :melody => {
      @coming.drop_first()
      @coming_heat -= pulse.width
    }
    :accompaniment => @accompaniment_heat += pulse.width
  }

  prove @coming.items() + starting_with(@beyond, @melody) == later
  @fired = proof_only(@fired + [pulse.burst()])
}
