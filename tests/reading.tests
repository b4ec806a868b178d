// A plain reader to compare the real one with, and damaged files. The plain one works from the
// events that a file was written from, searches them afresh for each note, and adds up time a
// sixteenth of a tick at a time. It calls none of the real code.

import random
import sparktowers { Line, Note, Piece, Role, Side }
import ../midi/helpers { Event, Message, file_of, midi_file }

data Song { tracks: List<List<Event>>, ticks_per_quarter: Int }

// There are few ticks, keys and channels, so that events often meet. On a coarse grid, several of
// one key's do. Some tempos are so fast that a note rounds to nothing.
fn random_song(edit rng: random.Rng, grid: Int = 1) -> Song {
  tracks = List.filled_by(1 + rng.below(3), _ => {
    List.filled_by(rng.below(40), _ => (rng.below(30) / grid * grid, random_message(edit rng)))
  })

  Song { tracks, ticks_per_quarter: 1 + rng.below(7) }
}

fn random_message(edit rng: random.Rng) -> Message {
  channel = [1, 10, 16][rng.below(3)]
  key = 60 + rng.below(2)
  match rng.below(18) {
    0..=4 => :on(channel, key, 1 + rng.below(127))
    5..=7 => :off(channel, key)
    8 | 9 => :on(channel, key, 0)
    10..=12 => :pedal(channel, [0, 63, 64, 127][rng.below(4)])
    13 => :tempo(1 + rng.below([4, 5000, 0xFF_FFFF][rng.below(3)]))
    14 => :signature(1 + rng.below(9), 1 << rng.below(7))
    15 => :controller(channel, 119 + rng.below(9), rng.below(128))
    16 => :controller(channel, (65 + rng.below(127)) % 128, rng.below(128))
    else => :other
  }
}

data Placed { tick: Int, track: Int, message: Message }

fn in_order(song: Song) -> List<Placed> {
  var placed = List<Placed>()
  for at, events in song.tracks {
    for (tick, message) in events { placed.push(Placed { tick, track: at + 1, message }) }
  }

  with_ons_first(placed.sorted_by(event => {
    ends_notes = event.message is :controller(_, 120 | 123..=127, _)
    (event.tick, not ends_notes, event.message is :pedal(_, _) | :controller(_, 121, _))
  }))
}

// The track, channel and key of a note-on or a note-off.
fn key_of(event: Placed) -> (Int, Int, Int)? {
  match event.message {
    :on(channel, key, _) | :off(channel, key) => (event.track, channel, key)
    else => none
  }
}

fn is_on(event: Placed) -> Bool { event.message is :on(_, _, velocity) and velocity > 0 }

// Gives each unmatched note-off the next note-on of its key and tick, unless the key has too few.
fn with_ons_first(take events: List<Placed>) -> List<Placed> {
  for at in 0..events.size {
    off = events[at]
    key = key_of(off) else continue
    all = events.filter(event => key_of(event) == key)
    if is_on(off) or all.count(event => not is_on(event)) > all.count(is_on) { continue }

    var unmatched_ons = 0
    for event in events[..at].filter(event => key_of(event) == key) {
      unmatched_ons = if is_on(event) { unmatched_ons + 1 } else { max(0, unmatched_ons - 1) }
    }

    ahead = events[at..].find_where(on => is_on(on) and key_of(on) == key and on.tick == off.tick)
    if unmatched_ons == 0 and ahead is some(distance) {
      on = events.remove(at + distance)
      events.insert(at, on)
    }
  }

  events
}

// The time of each sixteenth of a tick up to the end, and the times at which bars start.
fn clock_of(events: [Placed], ticks_per_quarter: Int) -> (List<Int>, List<Int>) {
  end = 16 * (events.last()?.tick else 0)
  whole_note = 4 * 16 * ticks_per_quarter
  var times = List<Int>(), bars = List<Int>(), elapsed = 0
  var tempo = 500_000, bar_length = whole_note, in_bar = 0
  for step in 0..=end {
    for event in events.filter(event => 16 * event.tick == step) {
      if event.message is :tempo(micros) { tempo = micros }
      if event.message is :signature(beats, lower) {
        bar_length = whole_note * beats / lower
        in_bar = 0
      }
    }

    times.push(elapsed / (16 * ticks_per_quarter))
    if in_bar == 0 and step < end { bars.push(times[step]) }
    elapsed += tempo
    in_bar = (in_bar + 1) % bar_length
  }

  (times, bars)
}

// The tick at which the note that's started by one of the events ends.
fn end_of(events: [Placed], first: Int, channel: Int, key: Int) -> Int {
  var presses = 0, is_pedal_down = false
  for at, event in events {
    is_ours = event.track == events[first].track
    match event.message {
      :on(c, k, velocity) if is_ours and c == channel and k == key and velocity > 0 => {
        if at > first { return event.tick }
        presses += 1
      }
      :on(c, k, _) | :off(c, k) if is_ours and c == channel and k == key =>
        presses = max(0, presses - 1)
      :pedal(c, value) if c == channel => is_pedal_down = value >= 64
      :controller(c, 121, _) if c == channel => is_pedal_down = false
      :controller(c, 120, _) if c == channel and at > first => return event.tick
      :controller(c, 120 | 123..=127, _) if c == channel => presses = 0
      else => {}
    }

    if at > first and presses == 0 and not is_pedal_down { return event.tick }
  }

  events[events.size - 1].tick
}

// Each note, with its track and channel.
fn notes_of(events: [Placed], times: [Int]) -> List<(Int, Int, Note)> {
  var notes = List<(Int, Int, Note)>()
  for at, event in events {
    if event.message is :on(channel, key, velocity) and velocity > 0 {
      start = times[16 * event.tick]
      length = times[16 * end_of(events, at, channel, key)] - start
      if length > 0 {
        notes.push((event.track, channel, Note { start, length, key, velocity }))
      }
    }
  }

  notes.sorted_by(((track, channel, note)) => (note.start, track, channel, note.key))
}

fn lines_of(notes: [(Int, Int, Note)]) -> List<Line> {
  var lines = List<Line>()
  for track in 1..=3 {
    for channel in 1..=16 {
      note_count = notes.count(note => note.0 == track and note.1 == channel)
      var role: Role = if lines.all(line => line.channel == 10) { :melody } else { :accompaniment }
      if channel == 10 { role = :muted }
      if note_count > 0 {
        lines.push(Line { track, channel, name: none, note_count, role })
      }
    }
  }

  lines
}

fn played(notes: [(Int, Int, Note)], lines: [Line]) -> List<Note> {
  notes.filter_map(((track, channel, note)) => {
    line = try lines.first_where(line => line.track == track and line.channel == channel)
    if line.role is :muted { return none }
    Note {
      ..note,
      part: if line.role is :melody { :melody } else { :accompaniment },
      pin: line.pin,
    }
  })
}

test "a piece has the plain reader's notes, lines and bars, whatever its parts and pins" (
  seed: u32,
) {
  var rng = random.new(seed)
  song = random_song(edit rng, each(1, 10))
  events = in_order(song)
  (times, bars) = clock_of(events, song.ticks_per_quarter)
  notes = notes_of(events, times)
  var lines = lines_of(notes), piece = Piece.read(midi_file(song.tracks, song.ticks_per_quarter))
  expect piece.bar_starts.map(start => Int(start)) == bars and piece.length == times[times.size - 1]
  expect piece.lines == lines and piece.notes() == played(notes, lines)
  pins: List<Side?> = [:left, :right, none]
  for _ in 0..2 * lines.size {
    edit line = lines[rng.below(lines.size)]
    if rng.below(2) == 0 {
      line.role = Role.all[rng.below(3)]
      piece.assign(line.track, line.channel, line.role)
    } else {
      line.pin = pins[rng.below(3)]
      piece.pin(line.track, line.channel, line.pin)
    }

    expect piece.lines == lines and piece.notes() == played(notes, lines)
  }
}

test "reset all controllers does just what a pedal of 0 does, wherever it is" (seed: u32) {
  var rng = random.new(seed)
  song = random_song(edit rng, each(1, 10))
  var with_resets = copy song.tracks
  for edit events in with_resets {
    for edit event in events {
      if event.1 is :pedal(channel, 0) { event.1 = :controller(channel, 121, rng.below(128)) }
    }
  }

  piece = Piece.read(midi_file(song.tracks, song.ticks_per_quarter))
  reset = Piece.read(midi_file(with_resets, song.ticks_per_quarter))
  expect reset.lines == piece.lines and reset.notes() == piece.notes()
}

fn expect_read_or_refused(bytes: [u8]) {
  piece = Piece.read(bytes) catch refusal {
    expect not "{refusal}".is_blank()
    return
  }

  expect piece.notes().all(note => 0 < note.length <= piece.length - note.start)
  expect piece.bar_starts.is_sorted() and piece.bar_starts.all(start => start <= piece.length)
}

test "a damaged file is read or refused" (seed: u32) {
  var rng = random.new(seed)
  song = random_song(edit rng)
  whole = midi_file(song.tracks, song.ticks_per_quarter)
  expect Piece.read(whole[..rng.below(whole.size)]) fails :cut_short
  for _ in 0..20 {
    var bytes = copy whole
    for _ in 0..=rng.below(3) { bytes[rng.below(bytes.size)] = u8(rng.below(256)) }
    expect_read_or_refused(bytes)
  }
}

test "any bytes are read or refused, as a file or as a track" (bytes: List<u8>) {
  expect_read_or_refused(bytes)
  expect_read_or_refused(file_of([bytes + [0, 0xFF, 0x2F, 0]]))
}
