// Decodes the bytes of one track, an event at a time.

import cursor { Cursor }
import ../engine/score { Key, Velocity }
import ./refusal { Refusal }
import ./sequence { Action, Beats, Channel, Signature, Tempo, TempoChange, Tick }

pub type TrackEvent =
  | action(Channel, Action)
  | tempo(TempoChange)
  | signature(Signature)
  | name([u8])
  | skipped
  | end

pub type Decoder {
  pub readonly bytes: Cursor,

  // When the latest event happened.
  pub readonly tick: Tick = 0,

  // A channel's event may leave out its status, if that's the same as the last one's.
  running_status: u8? = none,
}

pub fn Decoder.new(track: [u8]) -> Decoder { Decoder { bytes: cursor.new(track) } }

// It fails with a `cursor.Error` if the bytes run out.
pub fn Decoder.next(edit self) -> TrackEvent {
  claim never panics
  claim terminates
  claim if succeeds {
    @tick >= old @tick and @bytes.remaining() < (old @bytes).remaining()
  }

  @tick = Tick.of(@tick + next_quantity(edit @bytes)) else fail Refusal.too_long
  status = if @bytes.rest.first() is some(0..=0x7F) {
    @running_status else fail Refusal.malformed(:bad_event)
  } else {
    @bytes.u8()
  }

  match status {
    0x80..=0xEF => {
      @running_status = status
      action = next_action(edit @bytes, status) else return :skipped
      :action(Int(status) % 16 + 1, action)
    }
    // System exclusive.
    0xF0 | 0xF7 => {
      _ = @bytes.bytes(next_quantity(edit @bytes))
      :skipped
    }
    0xFF => next_meta_event(edit @bytes, @tick)
    else => fail Refusal.malformed(:bad_event)
  }
}

fn next_meta_event(edit bytes: Cursor, tick: Tick) -> TrackEvent {
  kind = next_data(edit bytes)
  contents = bytes.bytes(next_quantity(edit bytes))
  match kind {
    0x03 => :name(contents)
    0x2F => if bytes.is_at_end() { :end } else { fail Refusal.malformed(:overrun_track) }
    0x51 => :tempo(tempo_from(contents, tick))
    0x58 => :signature(signature_from(contents, tick))
    else => :skipped
  }
}

// Reads the data of a channel's event, and returns none if it's one that's skipped.
fn next_action(edit bytes: Cursor, status: u8) -> Action? {
  kind = status >> 4
  first = next_data(edit bytes)

  // A program change and channel pressure have just the one byte.
  if kind is 0xC | 0xD { return none }
  second = next_data(edit bytes)
  match kind {
    0x9 if Velocity.of(second) is some(velocity) => :press(first, velocity)
    0x8 | 0x9 => :release(first)
    0xB => controller_action(first, second)
    else => none
  }
}

// 64 is the sustain pedal, and 121 resets it with all the other controllers. Those from 124 change
// the channel's mode, which also turns all its notes off.
table controller_action(number: Int, value: Int) -> Action? {
  64        | 64..=127 => :pedal_down
  64 or 121 | _        => :pedal_up
  120       | _        => :all_sound_off
  123..=127 | _        => :all_notes_off
  _         | _        => none
}

// A data byte has the same range as a key.
fn next_data(edit bytes: Cursor) -> Key {
  Key.of(bytes.u8()) else fail Refusal.malformed(:bad_event)
}

// A number in up to four bytes of seven bits, highest first. All but the last have the top bit set.
fn next_quantity(edit bytes: Cursor) -> u32 {
  claim never panics
  claim if succeeds { bytes.remaining() < old bytes.remaining() }

  var quantity: u32 = 0
  for _ in 0..4 {
    byte = bytes.u8()
    quantity = (quantity <<% 7) | u32(byte & 0x7F)
    if byte < 0x80 { return quantity }
  }

  fail Refusal.malformed(:bad_event)
}

fn tempo_from(contents: [u8], tick: Tick) -> TempoChange fails Refusal {
  [high, middle, low, ..] = contents else fail :malformed(:short_event)
  tempo = Tempo.of(Int(high) * 65_536 + Int(middle) * 256 + Int(low)) else fail :zero_tempo
  TempoChange { tick, tempo }
}

// The lower number is written as a power of two. The last two bytes are for a metronome.
fn signature_from(contents: [u8], tick: Tick) -> Signature fails Refusal {
  [upper, power, _, _, ..] = contents else fail :malformed(:short_event)
  beats = Beats.of(upper) else fail :no_beats
  if power > 6 { fail :beat_too_short }
  Signature { tick, beats, beat: 64 >> power }
}
