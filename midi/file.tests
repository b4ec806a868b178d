import ./helpers { chunk, file_of, from_hex, two_notes }
import ./sequence { Action, Signature, TempoChange }

fn parse_track(events: Str) -> Sequence { parse(file_of([from_hex("{events} 00FF2F00")])) }

fn actions_in(sequence: Sequence) -> List<(Int, Action)> {
  sequence.gestures.map(gesture => (Int(gesture.tick), gesture.action))
}

test "running status repeats the last event's kind, and velocity 0 is a release" {
  sequence = parse(from_hex(two_notes))
  expect sequence.ticks_per_quarter == 96 and sequence.end == 192 and sequence.names == [none]
  expect actions_in(sequence)
    == [(0, :press(69, 100)), (96, :release(69)), (96, :press(81, 80)), (192, :release(81))]
}

test "other events are skipped, but their time passes" {
  skipped = each(
    "A03C40",
    "B0077F",
    "B07A00",
    "C005",
    "D040",
    "E00050",
    "F0027EF7",
    "F701F8",
    "FF7F0190",
    "FF210101",
  )
  expect actions_in(parse_track("05{skipped} 02903C01")) == [(7, :press(60, 1))]
}

test "running status carries on past meta and system exclusive events" {
  expect actions_in(parse_track("00903C01 00FF0100 00F001F7 003E01"))
    == [(0, :press(60, 1)), (0, :press(62, 1))]
}

test "the pedal is down from 64" {
  expect parse_track("00BF403F 8100 4040").gestures == [
    Gesture { tick: 0, track: 1, channel: 16, action: :pedal_up },
    Gesture { tick: 128, track: 1, channel: 16, action: :pedal_down },
  ]
}

test "unknown chunks, and extra bytes in a header or a meta event, are skipped" {
  track = chunk("MTrk", from_hex("00FF5104 01020399 FFFFFF7F FF5805 0706180899 00FF2F00"))
  unknown = chunk("XFIH", "MTrk")
  sequence = parse(chunk("MThd", from_hex("0001 0001 7FFF 9999")) + unknown + track + unknown)
  expect sequence.tempos == [TempoChange { tick: 0, tempo: 0x01_0203 }]
  expect sequence.signatures == [Signature { tick: 0xFFF_FFFF, beats: 7, beat: 1 }]
}

test "a track keeps its first name, in UTF-8 or else Latin-1" {
  expect parse_track("00FF0306 466CC3BB7465 00FF0301 41").names == ["Flûte"]
  expect parse_track("00FF0401 41 10FF0305 466CFB7465").names == ["Flûte"]
  expect parse_track("00FF0300 00FF0301 41").names == [""]
}

test "last bytes that don't make a whole chunk are ignored, even if they begin like a track" {
  whole = from_hex(two_notes)
  track = chunk("MTrk", from_hex("00903C40 00FF2F00"))
  unknown = each([], chunk("XFIH", "MTrk"))
  size = each(0..track.size)
  expect parse(whole + unknown + track[..size]) == parse(whole)
  expect parse(whole + unknown + List.filled(size, u8(0))) == parse(whole)
  expect parse(whole + unknown + track + track[..size]) fails :malformed(:extra_tracks)
}

test "tracks are merged by tick, with the pedal after the keys" {
  first = from_hex("00B0407F 004000 00903E01 053F01 00FF2F00")
  second = from_hex("00903D01 003C01 044001 00FF2F00")
  sequence = parse(file_of([first, second]))
  expect sequence.end == 5
  expect actions_in(sequence) == [
    (0, :press(62, 1)),
    (0, :press(61, 1)),
    (0, :press(60, 1)),
    (0, :pedal_down),
    (0, :pedal_up),
    (4, :press(64, 1)),
    (5, :press(63, 1)),
  ]
}
