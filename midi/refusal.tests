test "a refusal is shown as its reason" {
  expect "{Refusal.malformed(:no_tracks)}" == "the file is damaged: it has no tracks"
  expect "{Refusal.no_such_line(1, 2)}" == "track 1 has no notes on channel 2"
}
