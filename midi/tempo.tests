test "a piece begins at 500,000 microseconds a quarter note, and times are rounded down" {
  map = TempoMap([], 480)
  expect [0, 1, 470, 480].map(tick => map.time_at(step_of(tick))) == [0, 1041, 489_583, 500_000]
  expect map.time_at(1) == 65
}

test "of two tempos at one tick, the last one counts" {
  changes = [TempoChange { tick: 2, tempo: 7 }, TempoChange { tick: 2, tempo: 100 }]
  map = TempoMap(changes, 1)
  expect [1, 2, 3].map(tick => map.time_at(step_of(tick))) == [500_000, 1_000_000, 1_000_100]
}

test "fractions of a microsecond add up across changes" {
  map = TempoMap(List.filled_by(3000, tick => TempoChange { tick, tempo: 1 + tick % 2 }), 1000)
  expect map.time_at(step_of(3000)) == 4
}

test "a time is refused if it's any later than a day" {
  map = TempoMap([TempoChange { tick: 172_800 * 480, tempo: 1 }], 480)
  expect map.time_at(step_of(172_800 * 480)) == 86_400_000_000
  expect map.time_at(step_of(172_800 * 480 + 1)) fails :too_long
}

test "the last tick doesn't overflow, at either extreme of tempo" {
  last = day * 32_767
  expect TempoMap([TempoChange { tick: 0, tempo: 1 }], 32_767).time_at(step_of(last)) == day
  slowest = [0, last].map(tick => TempoChange { tick, tempo: 0xFF_FFFF })
  expect TempoMap(slowest, 1).time_at(step_of(last)) fails :too_long
}
