// A MIDI file that has been read: its lines, and the notes that they give the towers.

import /engine/report { Bar, report_by_bar }
import /engine/rig { Rig }
import /engine/score { Micros, Note, Part }
import ./file { parse }
import ./keyboard { LineKey, Stroke, strokes_of }
import ./meter { bar_lines }
import ./refusal { Refusal }
import ./sequence { Channel, Track }
import ./tempo { TempoMap, step_of }

const drums = 10

// The part that a line plays, if any.
pub type Role = melody | accompaniment | muted

// The notes of one channel in one track.
pub data Line { track: Track, channel: Channel, name: Text?, note_count: Size, role: Role }

data LineNote { track: Track, channel: Channel, note: Note }

pub type Piece {
  // The lines that have notes, by track and then channel.
  pub readonly lines: List<Line>,

  pub readonly bar_starts: List<Micros>,

  // When the longest track ends.
  pub readonly length: Micros,

  // Each line's notes, by key.
  line_notes: List<List<Note>>,
}
  claim @line_notes.size == @lines.size

// Reads a Standard MIDI File. The drums are muted, the first other line is melody, and the rest are
// accompaniment.
pub fn Piece.read(bytes: [u8]) -> Piece fails Refusal {
  sequence = parse(bytes)
  tempo_map = TempoMap(sequence.tempos, sequence.ticks_per_quarter)
  length = tempo_map.time_at(step_of(sequence.end))
  bar_starts = bar_lines(sequence).map(step => tempo_map.time_at(step))
  var notes =
    strokes_of(sequence.gestures, sequence.end).filter_map(stroke => { note_of(stroke, tempo_map) })

  notes.sort_by(each => (each.track, each.channel, each.note.key))

  var lines = List<Line>(), line_notes = List<List<Note>>(), has_melody = false
  for run in notes.chunks_by(each => (each.track, each.channel)) {
    LineNote { track, channel, .. } = run[0]
    role: Role = if channel == drums {
      :muted
    } else if has_melody {
      :accompaniment
    } else {
      :melody
    }

    has_melody = has_melody or role is :melody
    lines.push(Line { track, channel, name: sequence.names[track - 1], note_count: run.size, role })
    line_notes.push(run.map(each => each.note))
  }

  Piece { lines, bar_starts, length, line_notes }
}

// Gives one line another part, and leaves the rest as they are.
pub fn Piece.assign(edit self, track: Int, channel: Int, role: Role) fails Refusal {
  at = @lines.partition_point(line => (Int(line.track), Int(line.channel)) < (track, channel))
  if @lines.get(at) is not some(line) or line.track != track or line.channel != channel {
    fail :no_such_line(track, channel)
  }

  @lines[at].role = role
}

// The notes of the lines that aren't muted, by start, track, channel and key.
pub fn Piece.notes(self) -> List<Note> {
  var notes = List<Note>()
  for at, line in @lines {
    part = match line.role {
      :melody => Part.melody
      :accompaniment => Part.accompaniment
      :muted => continue
    }

    notes.append(@line_notes[at].map(note => Note { ..note, part }))
  }

  // The sort is stable, and the notes are already in order of the rest.
  notes.sort_by_int(note => note.start)
  notes
}

// Plays the notes as one unbroken show, and says how each bar fared. A pulse belongs to the bar in
// which it's due, wherever it's nudged.
pub fn Piece.report(self, rig: Rig = Rig {}) -> List<Bar> {
  report_by_bar(@notes(), @bar_starts, rig)
}

// Returns none for a note of no length.
fn note_of(stroke: Stroke, tempo_map: TempoMap) -> LineNote? fails Refusal {
  start = tempo_map.time_at(step_of(stroke.start))
  end = tempo_map.time_at(step_of(stroke.end))
  if end <= start { return none }

  LineKey { track, channel, key } = stroke.line_key
  note = Note { start, length: end - start, key, velocity: stroke.velocity }
  LineNote { track, channel, note }
}
