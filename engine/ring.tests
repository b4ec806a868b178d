type Step = push(u8) | drop_first | drop_last

test "a ring behaves like a list" (steps: List<Step>) {
  var ring = Ring<u8>.new(3, 0), model = List<u8>()
  for step in steps {
    match step {
      :push(item) => if model.size < 3 {
        ring.push(item)
        model.push(item)
      }
      :drop_first => if model.size > 0 {
        ring.drop_first()
        _ = model.remove(0)
      }
      :drop_last => if model.pop() is not none { ring.drop_last() }
    }

    expect ring.first() == model.first() and ring.last() == model.last()
    for position in 0..4 { expect ring.get(position) == model.get(position) }
    expect ring.is_full() == (model.size == 3)
  }
}
