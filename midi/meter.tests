// In ticks, with one for each quarter note. A signature is its tick and its two numbers.
fn bars_of(written: [(Int, Int, Int)], end: Tick) -> List<F64> {
  signatures = written.map(((tick, beats, lower)) => Signature { tick, beats, beat: 64 / lower })
  bar_lines(Sequence { ticks_per_quarter: 1, signatures, end }).map(step => F64(step) / 16.0)
}

test "a piece begins in 4/4, and has the bars that start before its end" {
  expect bars_of([], 0).is_empty()
  expect bars_of([], 8) == [0.0, 4.0]
  expect bars_of([], 9) == [0.0, 4.0, 8.0]
  expect bars_of([(6, 3, 4)], 6) == [0.0, 4.0]
}

test "a time signature in mid-bar starts a new bar, even if it's the same" {
  expect bars_of([(5, 3, 4)], 9) == [0.0, 4.0, 5.0, 8.0]
  expect bars_of([(1, 4, 4)], 6) == [0.0, 1.0, 5.0]
}

test "of two time signatures at one tick, the last one counts" {
  expect bars_of([(4, 1, 4), (4, 1, 2)], 8) == [0.0, 4.0, 6.0]
}

test "a bar can start between two ticks" { expect bars_of([(0, 7, 64)], 1) == [0.0, 0.4375, 0.875] }

test "the limit counts the bars of every time signature" {
  expect bars_of([(4, 1, 4)], 100_003).size == 100_000
  expect bars_of([(4, 1, 4)], 100_004) fails :too_many_bars
}
