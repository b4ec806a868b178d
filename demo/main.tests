import system { FakeDisk, FakeEnv, FakeLog, FakeStdout }
import ../midi/helpers { Event, from_hex, held, midi_file, two_notes }

data Run { code: u8, lines: List<Text>, log: List<Text>, sound: List<u8>? }

fn run_demo(midi: [u8]?) -> Run {
  var stdout = FakeStdout.new(), log = FakeLog.new(), disk = FakeDisk.new(), env = FakeEnv.new()
  if midi is some(bytes) {
    disk.files["tune.mid"] = bytes
    env.arguments.push("tune.mid")
  }

  code = with Console = edit stdout,
      Log = edit log,
      Env = edit env,
      Fs, Disk, FileInfo, FileControl = edit disk {
    main()
  }

  lines = stdout.out.utf8_lossy().lines().map(line => "{line}")
  Run { code, lines, log: log.lines, sound: disk.files.get("towers.wav") }
}

test "the demo saves its tune, and only accompaniment is nudged or dropped" {
  Run { code, lines, sound, .. } = run_demo(none)
  expect code == 0
  expect lines.last_items(3) == [
    "melody: 11956 of 20528 pulses altered (0 nudged, 10222 narrowed, 4964 weakened, 0 dropped)",
    "accompaniment: 7385 of 10587 pulses altered (2742 nudged, 4500 narrowed, 5984 weakened, 999 dropped)",
    "saved towers.wav",
  ]

  expect sound is some(file) and file.starts_with("RIFF") and file.size == 44 + 49 * 24_000 * 4
}

test "given a MIDI file, it saves the sound and prints the lines and bars" {
  tune: List<Event> = [(0, :name(from_hex("466CFB7465 1B")))] + held(69, 0, 480)
  run = run_demo(midi_file([tune, held(43, 1920, 2400, 2), held(36, 0, 480, 10)]))
  expect run.code == 0 and run.sound?.size == 44 + 5 * 24_000 * 4
  expect run.lines.last_items(12) == [
    "saved towers.wav",
    "",
    "track  channel  notes  part           name",
    "    1        1      1  melody         Flûte\u{FFFD}",
    "    2        2      1  accompaniment",
    "    3       10      1  muted",
    "",
    "bar   time  part           intact  altered  nudged  narrowed  weakened  dropped  meters",
    "  1  0.000  melody            220        0       0         0         0        0   1.500",
    "  1  0.000  accompaniment       0        0       0         0         0        0   0.000",
    "  2  2.000  melody              0        0       0         0         0        0   0.000",
    "  2  2.000  accompaniment      49        0       0         0         0        0   1.500",
  ]
}

test "it says why a file is refused, and saves nothing" {
  expect run_demo(from_hex(two_notes)[..46]) == Run {
    code: 1,
    lines: [],
    log: ["can't play tune.mid: the file is cut short, so try saving or copying it again"],
    sound: none,
  }
}
