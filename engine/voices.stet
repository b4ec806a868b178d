// A small binary heap of the notes that are sounding, with the next pulse's note on top.

import ./numbering { Numbered }
import ./score { Time }
import ./train { Train }

// The size of the heap, and so the most notes that can sound at once in one stream.
pub const max_voices = 8

// Whether no more than `max_voices` of the notes sound at once.
pub spec fn fit_the_voices(notes: [Numbered]) -> Bool {
  every time: Int {
    notes.count(each => each.note.start <= time < each.note.end()) <= max_voices
  }
}

pub type Voices { slots: [Train; max_voices], size: Size } where size <= max_voices
  claim is_ordered(@slots, @size)

spec fn is_ordered(slots: [Train], size: Int) -> Bool {
  size <= slots.size and every at in 1..size { not slots[at].is_before(slots[(at - 1) / 2]) }
}

pub fn Voices.new() -> Voices {
  claim result.items().size == 0

  Voices { slots: [Train {}; max_voices], size: 0 }
}

pub spec fn Voices.items(self) -> [Train] { @slots[..@size] }

pub fn Voices.top(self) -> Train? {
  claim result == @items().first()
  claim if result is some(top) {
    every train in @items() { not train.is_before(top) }
  }

  if @size == 0 { none } else { @slots[0] }
}

pub fn Voices.backlog(self, now: Time) -> Size {
  claim never panics
  claim terminates
  claim result == @items().sum(train => train.pulses_between(0, now))

  @slots[..@size].sum(train => train.backlog(now))
}

pub fn Voices.push(edit self, train: Train) {
  require @size < max_voices

  claim never panics
  claim terminates
  claim is_permutation(@items(), (old self).items() + [train])

  var at = @size
  while at > 0 and train.is_before(@slots[(at - 1) / 2]) {
    invariant is_permutation(
      @slots[..@size + 1].with_item_at(at, train),
      (old self).items() + [train],
    )
    invariant is_ordered(@slots, if at == @size { @size } else { @size + 1 })
    invariant at == @size or train.is_before(@slots[at])

    @slots[at] = @slots[(at - 1) / 2]
    at = (at - 1) / 2
  }

  @slots[at] = train
  @size += 1
}

pub fn Voices.drop_top(edit self) {
  require @size > 0

  claim never panics
  claim terminates
  claim is_permutation(@items(), (old self).items()[1..])

  @size -= 1
  if @size > 0 { @replace_top(@slots[@size]) }
}

pub fn Voices.replace_top(edit self, train: Train) {
  require @size > 0

  claim never panics
  claim terminates
  claim is_permutation(@items(), (old self).items()[1..] + [train])

  var at = 0
  while 2 * at + 1 < @size {
    invariant 0 <= at < @size and @size == old @size
    invariant is_permutation(
      @slots[..@size].with_item_at(at, train),
      (old self).items()[1..] + [train],
    )
    invariant is_ordered(@slots, @size)
    invariant at == 0 or @slots[(at - 1) / 2].is_before(train)

    var child = 2 * at + 1
    if child + 1 < @size and @slots[child + 1].is_before(@slots[child]) { child += 1 }
    if not @slots[child].is_before(train) { break }
    @slots[at] = @slots[child]
    at = child
  }

  @slots[at] = train
}
