// A MIDI file that has been read: its lines, its bars, and the notes that it gives the towers.

import ../engine/report { Bar, report_by_bar }
import ../engine/rig { Rig, Side }
import ../engine/score { Micros, Note, Part }
import ./file { parse }
import ./keyboard { LineKey, Stroke, strokes_of }
import ./meter { bar_lines }
import ./refusal { Refusal }
import ./sequence { Channel, Sequence, Track }
import ./tempo { TempoMap, exact_time, step_of }

const drums = 10

// The part that a line plays, if any.
pub type Role = melody | accompaniment | muted

// The notes of one channel in one track.
pub data Line {
  track: Track,
  channel: Channel,
  name: Text?,
  note_count: Size,
  role: Role,
  pin: Side? = none,
}

data LineNote { track: Track, channel: Channel, note: Note }

pub type Piece {
  // The lines that have notes, by track and then channel.
  pub readonly lines: List<Line>,

  pub readonly bar_starts: List<Micros>,

  // When the longest track ends.
  pub readonly length: Micros,

  // Each line's notes, by key.
  line_notes: List<List<Note>>,
  source: ProofOnly<Sequence>,
}
  claim @line_notes.size == @lines.size and (@bar_starts.size > 0 or @lines.size == 0)
  claim every notes in @line_notes {
    every note in notes { is_on_time(note, @source) }
  }

// Whether a note is one that the file plays, and starts and ends at the exact times, rounded down.
spec fn is_on_time(note: Note, source: Sequence) -> Bool {
  any stroke in strokes_of(source.gestures, source.end) { is_timed_as(note, stroke, source) }
}

spec fn is_timed_as(note: Note, stroke: Stroke, source: Sequence) -> Bool {
  scale = 16 * source.ticks_per_quarter
  note.key == stroke.line_key.key
    and note.velocity == stroke.velocity
    and note.start == exact_time(source.tempos, 16 * stroke.start) / scale
    and note.start + note.length == exact_time(source.tempos, 16 * stroke.end) / scale
}

// Reads a Standard MIDI File. The drums are muted, the first other line is melody, and the rest are
// accompaniment. Every line is free.
pub fn Piece.read(bytes: [u8]) -> Piece fails Refusal {
  claim never panics
  claim terminates
  claim if succeeds { identical(result.source, parse(bytes)) }

  sequence = parse(bytes)
  tempo_map = TempoMap(sequence.tempos, sequence.ticks_per_quarter)
  length = tempo_map.time_at(step_of(sequence.end))
  bar_starts = bar_lines(sequence).map(step => tempo_map.time_at(step))
  notes = notes_by_line(sequence, tempo_map)

  var lines = List<Line>(), line_notes = List<List<Note>>(), has_melody = false
  for run in notes.chunks_by(each => (each.track, each.channel)) {
    LineNote { track, channel, .. } = run[0]
    role = default_role(channel, has_melody)
    has_melody = has_melody or role is :melody
    lines.push(Line { track, channel, name: sequence.names[track - 1], note_count: run.size, role })
    line_notes.push(run.map(each => each.note))
  }

  Piece { lines, bar_starts, length, line_notes, source: proof_only(sequence) }
}

fn default_role(channel: Channel, has_melody: Bool) -> Role {
  if channel == drums { :muted } else if has_melody { :accompaniment } else { :melody }
}

// Gives one line another part, and leaves the rest as they are.
pub fn Piece.assign(edit self, track: Int, channel: Int, role: Role) fails Refusal {
  claim identical(self, Piece { ..old self, lines: @lines })

  at = @position_of(track, channel)
  @lines[at].role = role
}

// Pins all of one line's notes to a tower, or frees them if the side is none.
pub fn Piece.pin(edit self, track: Int, channel: Int, side: Side?) fails Refusal {
  claim identical(self, Piece { ..old self, lines: @lines })

  at = @position_of(track, channel)
  @lines[at].pin = side
}

fn Piece.position_of(self, track: Int, channel: Int) -> Size fails Refusal {
  at = @lines.partition_point(line => (Int(line.track), Int(line.channel)) < (track, channel))
  if @lines.get(at) is not some(line) or line.track != track or line.channel != channel {
    fail :no_such_line(track, channel)
  }

  at
}

// The notes of the lines that aren't muted, by start, track, channel and key.
pub fn Piece.notes(self) -> List<Note> {
  claim never panics
  claim every note in result { is_on_time(note, @source) }
  claim @bar_starts.size > 0 or result.size == 0

  var notes = List<Note>()
  for at, line in @lines {
    part = match line.role {
      :melody => Part.melody
      :accompaniment => Part.accompaniment
      :muted => continue
    }

    notes.append(@line_notes[at].map(note => Note { ..note, part, pin: line.pin }))
  }

  // The sort is stable, and the notes are already in order of the rest.
  notes.sort_by_int(note => note.start)
  notes
}

// Plays the notes as one unbroken show, and says how each bar fared. A pulse belongs to the bar in
// which it's due, wherever it's nudged.
pub fn Piece.report(self, rig: Rig = Rig {}) -> List<Bar> {
  report_by_bar(@notes(), @bar_starts, rig)
}

// The notes that have some length, by track, channel and key.
fn notes_by_line(sequence: Sequence, tempo_map: TempoMap) -> List<LineNote> fails Refusal {
  proved require sequence.is_whole() and tempo_map.changes == sequence.tempos
  proved require tempo_map.ticks_per_quarter == sequence.ticks_per_quarter

  claim never panics
  claim terminates
  claim if succeeds and sequence.end == 0 { result.size == 0 }
  claim if succeeds {
    every each in result {
      each.track <= sequence.names.size and is_on_time(each.note, sequence)
    }
  }

  var notes = List<LineNote>()
  for stroke in strokes_of(sequence.gestures, sequence.end) {
    start = tempo_map.time_at(step_of(stroke.start))
    end = tempo_map.time_at(step_of(stroke.end))
    if end <= start { continue }

    LineKey { track, channel, key } = stroke.line_key
    note = Note { start, length: end - start, key, velocity: stroke.velocity }
    notes.push(LineNote { track, channel, note })
  }

  notes.sort_by(each => (each.track, each.channel, each.note.key))
  notes
}
