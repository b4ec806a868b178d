// Merges the pulse trains of several notes into one stream, in order of time.
//
// Nothing here is told what became of a pulse, which is why a nudge can't shift the later ones.

import ./rig { Limits, Width }
import ./score { Note, Period, Ticks, ticks_per_micro }

// The size of the heap, and so the most notes that can sound at once in one stream.
pub const max_voices = 8

// A note, with its position in the caller's list.
pub data Numbered { number: Size, note: Note }

// A pulse that a note asks for.
pub data Request {
  note: Size,
  due: Int,
  latest: Int,  // After this it's better dropped than played.
  width: Width,
}

// What's left of one note.
type Train {
  next: Ticks = 0,
  end: Ticks = 0,
  period: Period = ticks_per_micro,
  note: Size = 0,
  width: Width = 1,
  patience: Size = 0,

  // The most heat that the note asks for in one window.
  demand: Size = 0,
}

fn Train.new(numbered: Numbered, limits: Limits) -> Train {
  note = numbered.note
  width = limits.width_for(note.velocity)
  Train {
    next: note.start * ticks_per_micro,
    end: note.end() * ticks_per_micro,
    period: note.period(),
    note: numbered.number,
    width,
    demand: width * note.pulses_within(limits.window),
    // A pulse that's more than half a period late would be heard as the next one coming early.
    patience: min(limits.max_nudge, note.period() / (2 * ticks_per_micro)),
  }
}

fn Train.is_before(self, other: Train) -> Bool {
  @next < other.next or (@next == other.next and @note < other.note)
}

pub type Trains {
  // Every note, in order of its start. The first `started` of them have been put in the heap.
  queue: List<Train>,
  started: Size = 0,

  // A binary heap of the notes that are sounding, with the next pulse's note on top.
  heap: [Train; max_voices] = [Train {}; max_voices],
  size: Size = 0,

  // The sum of the demands in the heap.
  demand: Size = 0,
} where size <= max_voices

// No more than `max_voices` of the notes may sound at once.
pub fn Trains.new(notes: [Numbered], limits: Limits) -> Trains {
  var queue = notes.filter(each => each.note.length > 0).map(each => Train(each, limits))
  queue.sort_with((a, b) => a.is_before(b))
  var trains = Trains { queue }
  trains.start_notes()
  trains
}

// Returns the earliest pulse that's left. Of two that tie, it's the one with the lower note number.
pub fn Trains.peek(self) -> Request? {
  if @size == 0 { return none }
  top = @heap[0]
  due = top.next / ticks_per_micro
  Request { note: top.note, due, latest: due + top.patience, width: top.width }
}

// Narrows a pulse in proportion, if the sounding notes ask for more heat in a window than `budget`.
// Otherwise they'd spend it all early in each window and then fall silent, which sounds like a
// stutter.
pub fn Trains.paced(self, width: Width, budget: Size) -> Width {
  if @demand <= budget { width } else { max(1, width * budget / @demand) }
}

// Moves past the pulse that `peek` returns.
pub fn Trains.advance(edit self) {
  require @peek() is not none

  claim never allocates

  var train = copy @heap[0]
  train.next += train.period
  if train.next >= train.end {
    @size -= 1
    @demand -= train.demand
    train = @heap[@size]
  }

  @sink_from_top(train)
  @start_notes()
}

// A note only joins the heap once every earlier pulse has gone, so that it never needs the place of
// a note that ends before it starts. A chord's notes join together, and so are paced together.
fn Trains.start_notes(edit self) {
  while @queue.get(@started) is some(train) and (@size == 0 or train.next <= @heap[0].next) {
    if @size == max_voices { panic("no more than max_voices notes sound at once") }

    var at = @size
    while at > 0 and train.is_before(@heap[(at - 1) / 2]) {
      @heap[at] = @heap[(at - 1) / 2]
      at = (at - 1) / 2
    }

    @heap[at] = train
    @size += 1
    @demand += train.demand
    @started += 1
  }
}

// Replaces the top of the heap.
fn Trains.sink_from_top(edit self, train: Train) {
  var at = 0
  while 2 * at + 1 < @size {
    var child = 2 * at + 1
    if child + 1 < @size and @heap[child + 1].is_before(@heap[child]) { child += 1 }
    if not @heap[child].is_before(train) { break }
    @heap[at] = @heap[child]
    at = child
  }

  @heap[at] = train
}

// How many pulses to keep room for: at least as many as these notes can fire in one window. Each
// lasts a microsecond or more, and was due no more than a nudge before it fired.
pub fn room_for(notes: [Numbered], limits: Limits) -> Size {
  by_limits = min(limits.allowance, limits.window.ceil_div(limits.rest + 1))
  by_notes = notes.sum(each => each.note.pulses_within(limits.window + limits.max_nudge))
  by_notes.clamp(1, by_limits)
}
