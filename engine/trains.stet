// Merges the pulse trains of several notes into one stream, in order of time.
//
// Nothing here is told what became of a pulse, which is why a nudge can't shift the later ones.

part proofs/trains

import ./coil { most_by_limits }
import ./numbering { Numbered, unnumbered }
import ./rig { Limits }
import ./score { Ticks, Time, last_time, max_pulses, pulses_before, pulses_in, ticks_per_micro }
import ./train {
  Request, Train, Turn, has_its_notes_pulses, is_never_denser, loses_one_pulse, starts_on_its_beat,
  stays_on_its_beat,
}
import ./voices { Voices, fit_the_voices, max_voices }

pub type Trains {
  // Every note, in order of its start. The first `started` of them have been put in the heap.
  queue: List<Train>,
  started: Size = 0,

  // The notes that are sounding.
  heap: Voices = Voices(),

  // The sum of the widths of the pulses that have gone. It wraps, as only differences are used.
  pub readonly passed_width: u64 = 0,

  pub readonly notes: ProofOnly<List<Numbered>>,
  pub readonly limits: ProofOnly<Limits>,
}
  claim are_from(@queue, @notes, @limits) and are_from(@heap.items(), @notes, @limits)
  claim @started <= @queue.size
  claim every later in 0..@queue.size {
    every earlier in 0..later { @queue[earlier].next <= @queue[later].next }
  }
  claim every train in @queue { train.next % ticks_per_micro == 0 }
  claim never_crowd(@queue)
  claim every time: Ticks {
    lasting_past(@heap.items(), time) <= lasting_past(@queue[..@started], time)
  }
  claim every from: Int {
    near(@queue, from, @limits) <= most_by_notes(@notes, @limits)
  }

// How many pulses are left.
pub spec fn Trains.pending(self) -> Int {
  opaque

  claim result >= 0

  @pending_between(0, last_time)
}

// How many of those are due before a time.
pub spec fn Trains.pending_before(self, time: Time) -> Int {
  opaque

  claim result >= 0
  claim if time == 0 { result == 0 }
  claim if time == last_time { result == @pending() }

  @pending_between(0, time)
}

// How many of the pulses that have gone could have been fired in the window that starts at `from`.
pub spec fn Trains.passed_near(self, from: Int) -> Int {
  opaque

  claim if Int.min_value() <= from <= Int.max_value() { result <= most_by_notes(@notes, @limits) }

  near(@queue, from, @limits) - @pending_between(from - @limits.max_nudge, from + @limits.window)
}

// Whether none of the pulses that are left comes before this turn.
pub spec fn Trains.has_reached(self, turn: Turn) -> Bool {
  @peek() is not some(request) or turn <= request.turn()
}

// Whether the next pulse is on top of the heap, as it is between any two public calls.
pub spec fn Trains.is_settled(self) -> Bool {
  opaque

  waiting = @queue.get(@started) else return true
  @heap.items().first() is some(top) and top.next < waiting.next
}

pub fn Trains.new(notes: [Numbered], limits: Limits) -> Trains {
  proved require fit_the_voices(notes)

  claim result.notes == notes and result.limits == limits and result.is_settled()
  claim result.pending() == pulses_in(unnumbered(notes))
  claim every time: Time {
    result.pending_before(time) == pulses_before(unnumbered(notes), time)
  }

  claim every from: Int { result.passed_near(from) == 0 }

  prove every each in notes {
    if each.note.length > 0 { Train(each, limits).is_from(each, limits) }
  } by {
    starts_on_its_beat(each, limits)
  }

  var queue = notes.filter(each => each.note.length > 0).map(each => Train(each, limits))
  spec unsorted = queue
  queue.sort_with((a, b) => a.is_before(b))
  proof queue_has_the_notes(notes, limits, unsorted, queue)
  prove every time: Time {
    between(queue, 0, time) == pulses_before(unnumbered(notes), time)
  } by {
    queue_has_the_beats(notes, limits, unsorted, queue, time)
  }

  var trains = Trains { queue, notes: proof_only(notes), limits: proof_only(limits) }
  trains.start_notes()
  trains
}

// Returns the earliest pulse that's left. Of two that are due in the same microsecond, it's the one
// with the lower note number.
pub fn Trains.peek(self) -> Request? {
  claim if result is some(request) {
    any each in @notes { request.is_from(each, @limits) }
  }

  claim if result is some(request) {
    0 <= request.due < last_time
      and request.patience <= @limits.max_nudge
      and request.width <= @limits.full_width
  }

  claim if result is none and @is_settled() { @pending() == 0 }

  top = try @heap.top()
  prove every each in @notes {
    if top.is_from(each, @limits) { top.request().is_from(each, @limits) }
  } by {
    stays_on_its_beat(top, each, @limits)
  }

  top.request()
}

// Moves past the pulse that `peek` returns.
pub fn Trains.advance(edit self) {
  require @peek() is not none
  proved require @is_settled()

  claim never allocates
  claim never panics
  claim terminates
  claim @notes == old @notes and @limits == old @limits and @is_settled()
  claim @pending() == (old self).pending() - 1
  claim if (old self).peek() is some(gone) {
    every from: Int {
      @passed_near(from)
        == (old self).passed_near(from)
          + Int(from - @limits.max_nudge <= gone.due < from + @limits.window)
    }
  }

  claim if (old self).peek() is some(gone) {
    every time: Time {
      @pending_before(time) == (old self).pending_before(time) - Int(gone.due < time)
    }
  }

  claim if (old self).peek() is some(gone) { @has_reached(gone.turn()) }

  gone = @heap.top() else panic("a pulse is left")
  spec others = @heap.items()[1..]
  prove @heap.items() == [gone] + others
  train = Train { ..gone, next: gone.next + gone.period }
  @passed_width = @passed_width +% u64(train.width)
  if train.next < train.end { @heap.replace_top(train) } else { @heap.drop_top() }

  proof stay_on_their_beats(gone, others, @heap.items(), @notes, @limits)
  prove @has_none_before(gone.turn())
  proof top_moves_on(gone, others, @heap.items(), 0, last_time)
  prove every from: Int {
    near(@heap.items(), from, @limits)
      == near((old @heap).items(), from, @limits)
        - Int(from - @limits.max_nudge <= gone.request().due < from + @limits.window)
  } by {
    top_moves_on(gone, others, @heap.items(), from - @limits.max_nudge, from + @limits.window)
  }

  prove every time: Time {
    between(@heap.items(), 0, time)
      == between((old @heap).items(), 0, time) - Int(gone.request().due < time)
  } by {
    top_moves_on(gone, others, @heap.items(), 0, time)
  }

  @start_notes()
}

// How many of the pulses that are left are due before `now`.
pub fn Trains.backlog(self, now: Time) -> Size {
  proved require @is_settled() and @pending() <= max_pulses

  claim never panics
  claim terminates
  claim result == @pending_before(now) <= @pending()
  claim if now == last_time { result == @pending() }
  claim if @peek() is not some(request) or now <= request.due { result == 0 }

  proof are_pending_before(self, now)
  var count = @heap.backlog(now)
  for at, train in @queue[@started..] {
    invariant count == between(@heap.items(), 0, now) + between(@queue[@started..][..at], 0, now)

    if train.request().due >= now { break }
    count += train.backlog(now)
  }

  count
}

// A note only joins the heap once every earlier pulse has gone, so that it never needs the place of
// a note that ends before it starts.
fn Trains.start_notes(edit self) {
  claim never panics
  claim terminates
  claim @notes == old @notes and @limits == old @limits and @is_settled()
  claim @pending() == (old self).pending()
  claim every time: Time { @pending_before(time) == (old self).pending_before(time) }
  claim every from: Int { @passed_near(from) == (old self).passed_near(from) }
  claim every turn: Turn {
    if (old self).has_none_before(turn) { @has_none_before(turn) }
  }

  while @queue.get(@started) is some(train) {
    invariant @pending() == (old self).pending()
    invariant every time: Time { @pending_before(time) == (old self).pending_before(time) }
    invariant every from: Int { @passed_near(from) == (old self).passed_near(from) }

    decreases @queue.size - @started

    if @heap.top() is some(top) and top.next < train.next { return }
    proof has_a_voice(@queue, @started, @heap.items())
    @heap.push(train)
    @started += 1
  }
}

// How many pulses to keep room for: at least as many as these notes can fire in one window. Each
// lasts a microsecond or more, and was due no more than a nudge before it fired.
pub fn room_for(notes: [Numbered], limits: Limits) -> Size {
  claim result >= 1 and result >= min(most_by_limits(limits), most_by_notes(notes, limits))

  by_limits = min(limits.allowance, limits.window.ceil_div(limits.rest + 1))
  by_notes = notes.sum(each => each.note.pulses_within(limits.window + limits.max_nudge))
  by_notes.clamp(1, by_limits)
}

pub spec fn most_by_notes(notes: [Numbered], limits: Limits) -> Int {
  notes.sum(each => each.note.pulses_within(limits.window + limits.max_nudge))
}
