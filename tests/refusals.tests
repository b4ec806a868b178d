// Which MIDI files are refused, and which are read in spite of a flaw.

import sparktowers { Piece, Refusal }
import ../midi/helpers {
  Event, chunk, file_of, from_hex, held, midi_file, times_in, track_of, two_notes,
}

fn refusal_of(bytes: [u8]) -> Refusal? {
  _ = Piece.read(bytes) catch refusal { return refusal }
  none
}

fn refusal_with(part: Str, replacement: Str) -> Refusal? {
  refusal_of(from_hex(two_notes.replace(part, replacement)))
}

test refusal_with {
  "4D546864", "52494646"                            => :not_midi
  "00000006", "00000005"                            => :malformed(:short_header)
  "0000 0001", "0002 0001"                          => :format_2
  "0000 0001", "0003 0001"                          => :malformed(:unknown_format)
  "0000 0001", "0000 0002"                          => :malformed(:extra_tracks)
  "0000 0001", "0001 0000"                          => :malformed(:no_tracks)
  "0000 0001", "0001 0002"                          => :cut_short
  "0060", "E728"                                    => :smpte_timing
  "0060", "0000"                                    => :malformed(:no_ticks)
  "00000019", "FFFFFFFF"                            => :cut_short
  "00FF2F00", "00FF0100"                            => :malformed(:unended_track)
  "00FF2F00", "00FF2F00 00"                         => none
  "00FF2F00", "00FF2F00 4D54726B 00000004 00FF2F00" => :malformed(:extra_tracks)
}

fn refusal_of_track(events: Str) -> Refusal? {
  refusal_of(file_of([from_hex("{events} 00FF2F00")]))
}

test refusal_of_track {
  "003C40"                          => :malformed(:bad_event)
  "00903C80"                        => :malformed(:bad_event)
  "00F8"                            => :malformed(:bad_event)
  "8080808000 C000"                 => :malformed(:bad_event)
  "00FF017F"                        => :malformed(:unended_track)
  "00FF2F00"                        => :malformed(:overrun_track)
  "00FF5102 07A1"                   => :malformed(:short_event)
  "00FF5803 040218"                 => :malformed(:short_event)
  "00FF5103 000000 00FF5103 07A120" => :zero_tempo
  "00FF5804 00021808"               => :no_beats
  "00FF5804 04071808"               => :beat_too_short
  "00FF5804 04FF1808"               => :beat_too_short
}

test "running status doesn't carry over to the next track" {
  tracks = [from_hex("00903C40 00FF2F00"), from_hex("003C40 00FF2F00")]
  expect Piece.read(file_of(tracks)) fails :malformed(:bad_event)
}

test "a file that's cut anywhere is refused" {
  expect Piece.read(from_hex(two_notes)[..each(0..47)]) fails :cut_short
}

test "padding doesn't stand in for a missing track" {
  bytes = from_hex(two_notes.replace("0000 0001", "0001 0002"))
  expect Piece.read(bytes + List.filled(each(0..20), u8(0))) fails :cut_short
}

test "a file is read just the same with padding, but not with another track or a byte short" {
  bytes = midi_file([held(69, 0, 480), held(45, 0, 480)])
  piece = Piece.read(bytes)
  padded = Piece.read(bytes + each(from_hex("00"), List.filled(81, u8(0x1A))))
  expect padded.lines == piece.lines and padded.notes() == piece.notes()
  expect padded.length == piece.length and padded.report() == piece.report()
  expect Piece.read(bytes + chunk("MTrk", from_hex("00FF2F00"))) fails :malformed(:extra_tracks)
  expect Piece.read(bytes[..bytes.size - 1]) fails :cut_short
}

test "one stray byte hides an extra track, so the file isn't refused" {
  file = midi_file([held(69, 0, 480) + [(19_200, :other)]])
  extra = chunk("MTrk", track_of(held(72, 0, 480)))
  expect times_in(file + from_hex("00") + extra) == [(69, 0, 500_000)]
  expect Piece.read(file + extra) fails :malformed(:extra_tracks)
}

test "a piece can last 24 hours and no more" {
  piece = Piece.read(midi_file([[(172_800, :other)]], 1))
  expect piece.length == 86_400_000_000 and piece.bar_starts.size == 43_200
  expect Piece.read(midi_file([[(172_801, :other)]], 1)) fails :too_long
}

test "a piece can have 100,000 bars and no more" {
  signature: Event = (0, :signature(1, 4))
  expect Piece.read(midi_file([[signature, (100_000, :other)]], 1)).bar_starts.size == 100_000
  expect Piece.read(midi_file([[signature, (100_001, :other)]], 1)) fails :too_many_bars
}
