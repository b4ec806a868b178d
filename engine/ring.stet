// A queue that takes all of its memory when it's made.

pub type Ring<T: Plain> { slots: List<T>, head: Size, pub readonly size: Size }
  where head < slots.size and size <= slots.size

// `filler` is what the unused slots hold.
pub fn Ring.new(capacity: Size, filler: T) -> Ring<T> {
  require capacity > 0

  claim result.items().size == 0 and result.capacity() == capacity

  Ring { slots: List.filled(capacity, filler), head: 0, size: 0 }
}

// The items, from the oldest to the newest.
pub spec fn Ring.items(self) -> [T] {
  claim result.size == @size

  (@slots[@head..] + @slots[..@head])[..@size]
}

pub spec fn Ring.capacity(self) -> Int { @slots.size }

pub fn Ring.first(self) -> T? {
  claim identical(result, @items().first())

  if @size == 0 { none } else { @slots[@head] }
}

pub fn Ring.last(self) -> T? {
  claim identical(result, @items().last())

  if @size == 0 { none } else { @slots[@slot_of(@size - 1)] }
}

pub fn Ring.get(self, position: Size) -> T? {
  claim identical(result, @items().get(position))

  if position >= @size { none } else { @slots[@slot_of(position)] }
}

pub fn Ring.push(edit self, item: T) {
  require not @is_full()

  claim identical(@items(), (old self).items() + [item])

  @slots[@slot_of(@size)] = item
  @size += 1
}

pub fn Ring.drop_first(edit self) {
  require @size > 0

  claim identical(@items(), (old self).items()[1..])

  @head = if @head + 1 < @slots.size { @head + 1 } else { 0 }
  @size -= 1
}

pub fn Ring.drop_last(edit self) {
  require @size > 0

  claim identical(@items(), (old self).items()[..old @size - 1])

  @size -= 1
}

pub fn Ring.is_full(self) -> Bool { @size == @slots.size }

fn Ring.slot_of(self, position: Size) -> Int {
  at = @head + position
  if at < @slots.size { at } else { at - @slots.size }
}
