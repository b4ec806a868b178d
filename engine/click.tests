fn samples(sample_rate: SampleRate, phase: Size) -> List<F64> {
  click = Click(sample_rate)
  var mix = List.filled(click.size, F32(0))
  click.add_to(edit mix, phase, 1.0)
  mix.map(sample => F64(sample))
}

// The middle of the click's spike, in samples.
fn center(wave: [F64]) -> F64 {
  var moment = 0.0, area = 0.0
  for at, sample in wave {
    moment += F64(at) * max(sample, 0.0)
    area += max(sample, 0.0)
  }

  moment / area
}

test "a click starts and ends in silence, and leaves no offset" {
  wave = samples(each(8000, 44_100, 384_000), each(0, 13, 31))
  expect wave[0].abs() < 0.001 and wave[wave.size - 1].abs() < 0.001
  expect math.sum(wave).abs() < 1e-5
  expect wave.all(sample => sample <= 0.5) and wave.any(sample => sample > 0.4)
}

test "each phase is a 32nd of a sample later than the last" {
  phase = each(1, 16, 31)
  delay = center(samples(48_000, phase)) - center(samples(48_000, 0))
  expect delay.is_near(F64(phase) / 32.0, 0.005)
}

fn count_above_half(wave: [F64]) -> Size {
  highest = wave.max_by(sample => sample) else panic("a click has samples")
  wave.count(sample => sample > highest / 2.0)
}

test "a click is above half of its peak for about 70 us, or for two or three samples" (
  sample_rate: SampleRate,
) {
  count = count_above_half(samples(sample_rate, each(0, 13, 16, 31)))
  in_70_micros = 70e-6 * F64(sample_rate)
  if in_70_micros < 2.0 {
    expect 2 <= count <= 3
  } else {
    // Where the samples fall can add or lose one.
    expect count >= 2 and F64(count).is_near(in_70_micros, 1.25)
  }
}
