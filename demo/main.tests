import system { FakeDisk, FakeLog, FakeStdout }

test "the demo saves its tune, and only accompaniment is nudged or dropped" {
  var stdout = FakeStdout.new(), disk = FakeDisk.new()
  code = with Console = edit stdout,
      Log = FakeLog.new(),
      Fs, Disk, FileInfo, FileControl = edit disk {
    main()
  }

  expect code == 0
  lines = stdout.out.utf8_lossy().lines().map(line => "{line}")
  expect lines.last_items(3) == [
    "melody: 11956 of 20528 pulses altered (0 nudged, 10222 narrowed, 4964 weakened, 0 dropped)",
    "accompaniment: 7385 of 10587 pulses altered (2742 nudged, 4500 narrowed, 5984 weakened, 999 dropped)",
    "saved towers.wav",
  ]

  file = disk.files["towers.wav"]
  expect file.starts_with("RIFF") and file.size == 44 + 49 * 24_000 * 4
}
