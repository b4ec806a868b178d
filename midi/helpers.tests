// Writes MIDI files for tests.

import codec

pub fn from_hex(text: Str) -> List<u8> {
  codec.from_hex(text.replace(" ", "")) else panic("it's hex")
}

pub fn chunk(kind: Str, body: [u8]) -> List<u8> { concat([kind, u32(body.size).be_bytes(), body]) }

// A file of format 1, from the bodies of its tracks.
pub fn file_of(tracks: [List<u8>], ticks_per_quarter: Int = 480) -> List<u8> {
  header =
    concat([from_hex("0001"), u16(tracks.size).be_bytes(), u16(ticks_per_quarter).be_bytes()])
  chunk("MThd", header) + tracks.flat_map(body => chunk("MTrk", body))
}

// Two notes in format 0, with running status, a program change and a pitch bend.
pub const two_notes = "4D546864 00000006 0000 0001 0060 4D54726B 00000019 "
  + "00C005 00904564 604500 005150 30E00050 30805140 00FF2F00"
