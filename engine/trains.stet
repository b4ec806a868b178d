// Merges the pulse trains of several notes into one stream, in order of time.
//
// Nothing here is told what became of a pulse, which is why a nudge can't shift the later ones.

import ./rig { Limits, Width }
import ./score { Note, Period, Ticks, ticks_per_micro }

// The size of the heap, and so the most notes that can sound at once in one stream.
pub const max_voices = 8

// A note, with its position in the caller's list.
pub data Numbered { number: Size, note: Note }

// A pulse that a note asks for.
pub data Request {
  note: Size,
  due: Int,
  latest: Int,  // After this it's better dropped than played.
  width: Width,
}

// What's left of one note.
type Train { next: Ticks, end: Ticks, period: Period, note: Size, width: Width, patience: Size }

fn Train.new(numbered: Numbered, limits: Limits) -> Train {
  note = numbered.note
  Train {
    next: note.start * ticks_per_micro,
    end: note.end() * ticks_per_micro,
    period: note.period(),
    note: numbered.number,
    width: limits.width_for(note.velocity),
    // A pulse that's more than half a period late would be heard as the next one coming early.
    patience: min(limits.max_nudge, note.period() / (2 * ticks_per_micro)),
  }
}

fn Train.is_before(self, other: Train) -> Bool {
  @next < other.next or (@next == other.next and @note < other.note)
}

const unused = Train { next: 0, end: 0, period: ticks_per_micro, note: 0, width: 1, patience: 0 }

pub type Trains {
  // Every note, in order of its start. The first `started` of them have been put in the heap.
  queue: List<Train>,
  started: Size = 0,

  // A binary heap of the notes that are sounding, with the next pulse's note on top.
  heap: [Train; max_voices] = [unused; max_voices],
  size: Size = 0,
} where size <= max_voices

// No more than `max_voices` of the notes may sound at once.
pub fn Trains.new(notes: [Numbered], limits: Limits) -> Trains {
  var queue = notes.filter(each => each.note.length > 0).map(each => Train(each, limits))
  queue.sort_with((a, b) => a.is_before(b))
  var trains = Trains { queue }
  trains.start_next_note()
  trains
}

// Returns the earliest pulse that's left. Of two that tie, it's the one with the lower note number.
pub fn Trains.peek(self) -> Request? {
  if @size == 0 { return none }
  top = @heap[0]
  due = top.next / ticks_per_micro
  Request { note: top.note, due, latest: due + top.patience, width: top.width }
}

// Moves past the pulse that `peek` returns.
pub fn Trains.advance(edit self) {
  require @peek() is not none

  claim never allocates

  var train = copy @heap[0]
  train.next += train.period
  if train.next >= train.end {
    @size -= 1
    train = @heap[@size]
  }

  @sink_from_top(train)
  @start_next_note()
}

// A note only joins the heap once its first pulse is the next of all, so that it never needs the
// place of a note that ends before it starts. It therefore always joins at the top.
fn Trains.start_next_note(edit self) {
  train = @queue.get(@started) else return
  if @size > 0 and not train.is_before(@heap[0]) { return }
  if @size == max_voices { panic("no more than max_voices notes sound at once") }

  var at = @size
  while at > 0 {
    parent = (at - 1) / 2
    @heap[at] = @heap[parent]
    at = parent
  }

  @heap[0] = train
  @size += 1
  @started += 1
}

// Replaces the top of the heap.
fn Trains.sink_from_top(edit self, train: Train) {
  var at = 0
  while 2 * at + 1 < @size {
    var child = 2 * at + 1
    if child + 1 < @size and @heap[child + 1].is_before(@heap[child]) { child += 1 }
    if not @heap[child].is_before(train) { break }
    @heap[at] = @heap[child]
    at = child
  }

  @heap[at] = train
}
