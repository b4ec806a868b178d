test "every key is within a thousandth of a cent of equal temperament" {
  key = each(0..128)
  hertz = 1_000_000.0 * 65_536.0 / F64(Note { start: 0, length: 1, key }.period())
  cents = 1200.0 * (hertz / 440.0).log2()
  expect cents.is_near(100.0 * F64(key - 69), 0.001)
}

test "a note pulses at its start, and not at its end" {
  expect Note { start: 7, length: 0, key: 69 }.pulse_count() == 0
  expect Note { start: 7, length: 1, key: 69 }.pulse_count() == 1
  expect Note { start: 7, length: 999_999, key: 69 }.pulse_count() == 440
  expect Note { start: 7, length: 1_000_001, key: 69 }.pulse_count() == 441
}

test "a short note asks for no more pulses in a long window than it has" {
  expect Note { start: 0, length: 5000, key: 69 }.pulses_within(50_000) == 3
  expect Note { start: 0, length: year, key: 69 }.pulses_within(49_000) == 22
}

// The beats here are those of the true pitch, and not of the period that the code keeps.
test "a note that ends on a beat, or just short of one, has only the beats before that" {
  key = each(0..128)
  hertz = 440.0 * (F64(key - 69) / 12.0).exp2()
  for beats in 1..=2000 {
    length = (F64(beats) * 1e6 / hertz).floor().to_int() else panic("it's finite")
    expect Note { start: 0, length, key }.pulse_count() == beats
  }
}
