// Merges the pulse trains of several notes into one stream, in order of time.
//
// Nothing here is told what became of a pulse, which is why a nudge can't shift the later ones.

import ./rig { Limits, Width }
import ./train { Numbered, Request, Train, starts_on_its_beat, stays_on_its_beat }
import ./voices { Voices }

pub type Trains {
  // Every note, in order of its start. The first `started` of them have been put in the heap.
  queue: List<Train>,
  started: Size = 0,

  // The notes that are sounding.
  heap: Voices = Voices(),

  // The sum of the demands in the heap.
  demand: Size = 0,

  pub readonly notes: ProofOnly<List<Numbered>>,
  pub readonly limits: ProofOnly<Limits>,
}
  claim are_from(@queue, @notes, @limits) and are_from(@heap.items(), @notes, @limits)

spec fn are_from(trains: [Train], notes: [Numbered], limits: Limits) -> Bool {
  every train in trains {
    any each in notes { train.is_from(each, limits) }
  }
}

// No more than `max_voices` of the notes may sound at once.
pub fn Trains.new(notes: [Numbered], limits: Limits) -> Trains {
  claim result.notes == notes and result.limits == limits

  prove every each in notes {
    if each.note.length > 0 { Train(each, limits).is_from(each, limits) }
  } by {
    starts_on_its_beat(each, limits)
  }

  var queue = notes.filter(each => each.note.length > 0).map(each => Train(each, limits))
  queue.sort_with((a, b) => a.is_before(b))
  var trains = Trains { queue, notes: proof_only(notes), limits: proof_only(limits) }
  trains.start_notes()
  trains
}

// Returns the earliest pulse that's left. Of two that tie, it's the one with the lower note number.
pub fn Trains.peek(self) -> Request? {
  claim if result is some(request) {
    any each in @notes { request.is_from(each, @limits) }
  }

  top = try @heap.top()
  prove every each in @notes {
    if top.is_from(each, @limits) { top.request().is_from(each, @limits) }
  } by {
    stays_on_its_beat(top, each, @limits)
  }

  top.request()
}

// Narrows a pulse in proportion, if the sounding notes ask for more heat in a window than `budget`.
// Otherwise they'd spend it all early in each window and then fall silent, which sounds like a
// stutter.
pub fn Trains.paced(self, width: Width, budget: Size) -> Width {
  if @demand <= budget { width } else { max(1, width * budget / @demand) }
}

// Moves past the pulse that `peek` returns.
pub fn Trains.advance(edit self) {
  require @peek() is not none

  claim never allocates
  claim @notes == old @notes and @limits == old @limits

  var train = @heap.top() else panic("a pulse is left")
  proof if @notes.first_where(each => train.is_from(each, @limits)) is some(source) {
    stays_on_its_beat(train, source, @limits)
  }

  train.next += train.period
  if train.next < train.end {
    @heap.replace_top(train)
  } else {
    @heap.drop_top()
    @demand -= train.demand
  }

  @start_notes()
}

// A note only joins the heap once every earlier pulse has gone, so that it never needs the place of
// a note that ends before it starts. A chord's notes join together, and so are paced together.
fn Trains.start_notes(edit self) {
  claim @notes == old @notes and @limits == old @limits

  while @queue.get(@started) is some(train) {
    if @heap.top() is some(top) and top.next < train.next { return }
    @heap.push(train)
    @demand += train.demand
    @started += 1
  }
}

// How many pulses to keep room for: at least as many as these notes can fire in one window. Each
// lasts a microsecond or more, and was due no more than a nudge before it fired.
pub fn room_for(notes: [Numbered], limits: Limits) -> Size {
  by_limits = min(limits.allowance, limits.window.ceil_div(limits.rest + 1))
  by_notes = notes.sum(each => each.note.pulses_within(limits.window + limits.max_nudge))
  by_notes.clamp(1, by_limits)
}
