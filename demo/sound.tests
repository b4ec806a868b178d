test "a show gets the highest sample rate at which it fits in a WAV file" {
  for (half_seconds, rate) in [(0, 48_000), (44_739, 48_000), (44_740, 24_000), (172_801, 12_000)] {
    expect sample_rate_for(half_seconds) == rate
    expect wav_header(half_seconds * rate / 2, rate).size == 44
  }
}
