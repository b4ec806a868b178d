// Writes MIDI files for tests, and lists the notes that they're read as.

import codec
import ./piece { Piece }

pub fn from_hex(text: Str) -> List<u8> {
  codec.from_hex(text.replace(" ", "")) else panic("it's hex")
}

pub fn chunk(kind: Str, body: [u8]) -> List<u8> { concat([kind, u32(body.size).be_bytes(), body]) }

// A file of format 1, from the bodies of its tracks.
pub fn file_of(tracks: [List<u8>], ticks_per_quarter: Int = 480) -> List<u8> {
  header =
    concat([from_hex("0001"), u16(tracks.size).be_bytes(), u16(ticks_per_quarter).be_bytes()])
  chunk("MThd", header) + tracks.flat_map(body => chunk("MTrk", body))
}

// Two notes in format 0, with running status, a program change and a pitch bend.
pub const two_notes = "4D546864 00000006 0000 0001 0060 4D54726B 00000019 "
  + "00C005 00904564 604500 005150 30E00050 30805140 00FF2F00"

pub type Message =
  | on(channel: Int, key: Int, velocity: Int)
  | off(channel: Int, key: Int)
  | pedal(channel: Int, value: Int)
  | controller(channel: Int, number: Int, value: Int)
  | tempo(Int)
  | signature(beats: Int, lower: Int)
  | name(List<u8>)
  | midi_port(u8)
  | other  // It's only there to make its track longer.

// A message, and its tick.
pub type Event = (Int, Message)

pub fn held(key: Int, from: Int, to: Int, channel: Int = 1) -> List<Event> {
  [(from, :on(channel, key, 127)), (to, :off(channel, key))]
}

// A file of format 1. Each track is put in order of its ticks, and ends at its last event.
pub fn midi_file(tracks: [List<Event>], ticks_per_quarter: Int = 480) -> List<u8> {
  file_of(tracks.map(events => track_of(events)), ticks_per_quarter)
}

pub fn track_of(events: [Event]) -> List<u8> {
  var body = List<u8>(), now = 0
  for (tick, message) in events.sorted_by(event => event.0) {
    body += quantity(tick - now) + bytes_of(message)
    now = tick
  }

  body + [0, 0xFF, 0x2F, 0]
}

fn bytes_of(message: Message) -> List<u8> {
  match message {
    :on(channel, key, velocity) => [u8(0x8F + channel), u8(key), u8(velocity)]
    :off(channel, key) => [u8(0x7F + channel), u8(key), 64]
    :pedal(channel, value) => [u8(0xAF + channel), 64, u8(value)]
    :controller(channel, number, value) => [u8(0xAF + channel), u8(number), u8(value)]
    :tempo(micros) => meta(0x51, u32(micros).be_bytes()[1..])
    :signature(beats, lower) => meta(0x58, [u8(beats), u8(u8(lower).trailing_zeros()), 24, 8])
    :name(name) => meta(0x03, name)
    :midi_port(number) => meta(0x21, [number])
    :other => [0xE0, 0, 64]
  }
}

fn meta(kind: u8, contents: [u8]) -> List<u8> {
  concat([[0xFF, kind], quantity(contents.size), contents])
}

fn quantity(number: Int) -> List<u8> {
  var bytes: List<u8> = [u8(number % 128)], rest = number / 128
  while rest > 0 {
    bytes.insert(0, u8(128 + rest % 128))
    rest /= 128
  }

  bytes
}

// The key, start and length of each note in a file.
pub fn times_in(file: [u8]) -> List<(Int, Int, Int)> {
  Piece.read(file).notes().map(note => (Int(note.key), Int(note.start), Int(note.length)))
}
