// Takes a Standard MIDI File apart into its tracks, and merges their events into one sequence.

import cursor { Cursor }
import ./decoder { Decoder }
import ./refusal { Refusal }
import ./sequence { Gesture, Sequence, TicksPerQuarter, Track }
import ./taps { mark_taps }
import ./tempo { are_in_order }

data Header { track_count: Track, ticks_per_quarter: TicksPerQuarter }
data Chunk { kind: [u8], body: [u8] }

pub fn parse(bytes: [u8]) -> Sequence fails Refusal {
  claim never panics
  claim terminates
  claim if succeeds { are_in_order(result.tempos) and result.is_whole() }

  if not "MThd".starts_with(bytes.first_items(4)) { fail :not_midi }

  var file = cursor.new(bytes)
  first = next_chunk(edit file) else fail :cut_short
  header = parse_header(first.body)
  var sequence = Sequence { ticks_per_quarter: header.ticks_per_quarter }
  while next_chunk(edit file) is some(chunk) {
    if chunk.kind != "MTrk".bytes { continue }
    if sequence.names.size >= header.track_count { fail :malformed(:extra_tracks) }
    first_gesture = sequence.gestures.size
    add_track(edit sequence, chunk.body)
    mark_taps(edit sequence.gestures[first_gesture..])
  }

  // Any last bytes that don't make a whole chunk are only padding, unless a track is missing.
  if sequence.names.size < header.track_count { fail :cut_short }

  // The sorts are stable, so ties stay in the file's order.
  sequence.tempos.sort_by_int(change => change.tick)
  sequence.signatures.sort_by_int(signature => signature.tick)
  sequence.gestures.sort_by_int(gesture => gesture.position())

  sequence
}

fn next_chunk(edit file: Cursor) -> Chunk? {
  Chunk { kind: file.bytes(4), body: file.bytes(Int(file.be32())) } catch _ { return none }
}

// The standard lets a header grow, as it does a meta event, so any more bytes are skipped.
fn parse_header(body: [u8]) -> Header fails Refusal {
  (some(format), some(tracks), some(timing)) =
    (body.be16(0), body.be16(2), body.be16(4)) else fail :malformed(:short_header)

  if format == 2 { fail :format_2 }
  if format > 2 { fail :malformed(:unknown_format) }
  if format == 0 and tracks > 1 { fail :malformed(:extra_tracks) }
  if timing >= 0x8000 { fail :smpte_timing }
  Header {
    track_count: Track.of(tracks) else fail :malformed(:no_tracks),
    ticks_per_quarter: TicksPerQuarter.of(timing) else fail :malformed(:no_ticks),
  }
}

fn add_track(edit sequence: Sequence, body: [u8]) {
  proved require sequence.names.size < 65_535 and sequence.is_whole()

  claim never panics
  claim terminates
  claim if succeeds {
    sequence.is_whole() and sequence.gestures.size >= old sequence.gestures.size
  }

  track = sequence.names.size + 1
  var decoder = Decoder(body), name: Text? = none
  loop {
    decreases decoder.bytes.remaining()

    event = decoder.next() catch cursor.Error(_) { fail Refusal.malformed(:unended_track) }
    match event {
      :action(channel, action) =>
        sequence.gestures.push(Gesture { tick: decoder.tick, track, channel, action })
      :tempo(change) => sequence.tempos.push(change)
      :signature(signature) => sequence.signatures.push(signature)
      :name(contents) => if name is none { name = name_from(contents) }
      :skipped => {}
      :end => break
    }
  }

  sequence.names.push(name)
  sequence.end = max(sequence.end, decoder.tick)
}

fn name_from(contents: [u8]) -> Text {
  if contents.utf8() is some(name) { name } else { Text.from_latin1(contents) }
}
