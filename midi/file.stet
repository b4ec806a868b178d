// Takes a Standard MIDI File's bytes apart.

import cursor { Cursor }
import ../engine/score { Key, Velocity }
import ./refusal { Refusal }
import ./sequence {
  Action, Beats, Gesture, Sequence, Signature, Tempo, TempoChange, Tick, TicksPerQuarter, Track,
  place_in_tick,
}
import ./taps { mark_taps }
import ./tempo { are_in_order }

data Header { track_count: Track, ticks_per_quarter: TicksPerQuarter }
data Chunk { kind: [u8], body: [u8] }

pub fn parse(bytes: [u8]) -> Sequence fails Refusal {
  claim never panics
  claim terminates
  claim if succeeds { are_in_order(result.tempos) and result.is_whole() }

  if not "MThd".starts_with(bytes.first_items(4)) { fail :not_midi }

  var file = cursor.new(bytes)
  first = next_chunk(edit file) else fail :cut_short
  header = parse_header(first.body)
  var sequence = Sequence { ticks_per_quarter: header.ticks_per_quarter }
  while next_chunk(edit file) is some(chunk) {
    if chunk.kind != "MTrk".bytes { continue }
    if sequence.names.size >= header.track_count { fail :malformed(:extra_tracks) }
    add_track(edit sequence, sequence.names.size + 1, chunk.body) catch cursor.Error(_) {
      fail Refusal.malformed(:unended_track)
    }
  }

  // Any last bytes that don't make a whole chunk are only padding, unless a track is missing.
  if sequence.names.size < header.track_count { fail :cut_short }

  // The sorts are stable, so ties stay in the file's order.
  sequence.tempos.sort_by_int(change => change.tick)
  sequence.signatures.sort_by_int(signature => signature.tick)
  sequence.gestures.sort_by_int(gesture => 3 * gesture.tick + place_in_tick(gesture.action))

  sequence
}

fn next_chunk(edit file: Cursor) -> Chunk? {
  Chunk { kind: file.bytes(4), body: file.bytes(Int(file.be32())) } catch _ { return none }
}

// The standard lets a header grow, as it does a meta event, so any more bytes are skipped.
fn parse_header(body: [u8]) -> Header fails Refusal {
  (some(format), some(tracks), some(timing)) =
    (body.be16(0), body.be16(2), body.be16(4)) else fail :malformed(:short_header)

  if format == 2 { fail :format_2 }
  if format > 2 { fail :malformed(:unknown_format) }
  if format == 0 and tracks > 1 { fail :malformed(:extra_tracks) }
  if timing >= 0x8000 { fail :smpte_timing }
  Header {
    track_count: Track.of(tracks) else fail :malformed(:no_tracks),
    ticks_per_quarter: TicksPerQuarter.of(timing) else fail :malformed(:no_ticks),
  }
}

fn add_track(edit sequence: Sequence, track: Track, body: [u8]) {
  proved require track == sequence.names.size + 1 and sequence.is_whole()

  claim never panics
  claim terminates
  claim if succeeds { sequence.is_whole() }

  first_gesture = sequence.gestures.size
  var events = cursor.new(body), tick: Tick = 0, running_status: u8? = none, name: Text? = none
  loop {
    invariant every gesture in sequence.gestures {
      gesture.track <= track and gesture.tick <= max(sequence.end, tick)
    }

    decreases events.remaining()

    tick = Tick.of(tick + next_quantity(edit events)) else fail Refusal.too_long
    status = if events.rest.first() is some(0..=0x7F) {
      running_status else fail Refusal.malformed(:bad_event)
    } else {
      events.u8()
    }

    match status {
      0x80..=0xEF => {
        running_status = status
        if next_action(edit events, status) is some(action) {
          sequence.gestures.push(Gesture { tick, track, channel: Int(status) % 16 + 1, action })
        }
      }
      // System exclusive.
      0xF0 | 0xF7 => _ = events.bytes(next_quantity(edit events))
      0xFF => {
        kind = next_data(edit events)
        contents = events.bytes(next_quantity(edit events))
        match kind {
          0x03 => if name is none { name = name_from(contents) }
          0x2F => break
          0x51 => sequence.tempos.push(tempo_from(contents, tick))
          0x58 => sequence.signatures.push(signature_from(contents, tick))
          else => {}
        }
      }
      else => fail Refusal.malformed(:bad_event)
    }
  }

  if not events.is_at_end() { fail Refusal.malformed(:overrun_track) }
  mark_taps(edit sequence.gestures[first_gesture..])
  sequence.names.push(name)
  sequence.end = max(sequence.end, tick)
}

// Reads the data of a channel's event, and returns none if it's one that's skipped.
fn next_action(edit events: Cursor, status: u8) -> Action? {
  kind = status >> 4
  first = next_data(edit events)

  // A program change and channel pressure have just the one byte.
  if kind is 0xC | 0xD { return none }
  second = next_data(edit events)
  match kind {
    0x9 if Velocity.of(second) is some(velocity) => :press(first, velocity)
    0x8 | 0x9 => :release(first)
    0xB => controller_action(first, second)
    else => none
  }
}

// 64 is the sustain pedal, and 121 resets it with all the other controllers. Those from 124 change
// the channel's mode, which also turns all its notes off.
table controller_action(number: Int, value: Int) -> Action? {
  64        | 64..=127 => :pedal_down
  64 or 121 | _        => :pedal_up
  120       | _        => :all_sound_off
  123..=127 | _        => :all_notes_off
  _         | _        => none
}

// A data byte has the same range as a key.
fn next_data(edit events: Cursor) -> Key {
  Key.of(events.u8()) else fail Refusal.malformed(:bad_event)
}

// A number in up to four bytes of seven bits, highest first. All but the last have the top bit set.
fn next_quantity(edit events: Cursor) -> u32 {
  claim never panics
  claim if succeeds { events.remaining() < old events.remaining() }

  var quantity: u32 = 0
  for _ in 0..4 {
    byte = events.u8()
    quantity = (quantity <<% 7) | u32(byte & 0x7F)
    if byte < 0x80 { return quantity }
  }

  fail Refusal.malformed(:bad_event)
}

fn name_from(contents: [u8]) -> Text {
  if contents.utf8() is some(name) { name } else { Text.from_latin1(contents) }
}

fn tempo_from(contents: [u8], tick: Tick) -> TempoChange fails Refusal {
  [high, middle, low, ..] = contents else fail :malformed(:short_event)
  tempo = Tempo.of(Int(high) * 65_536 + Int(middle) * 256 + Int(low)) else fail :zero_tempo
  TempoChange { tick, tempo }
}

// The lower number is written as a power of two. The last two bytes are for a metronome.
fn signature_from(contents: [u8], tick: Tick) -> Signature fails Refusal {
  [upper, power, _, _, ..] = contents else fail :malformed(:short_event)
  beats = Beats.of(upper) else fail :no_beats
  if power > 6 { fail :beat_too_short }
  Signature { tick, beats, beat: 64 >> power }
}
