// The theme of Grieg's "In the Hall of the Mountain King". It's played four times, each faster and
// fuller than the last, until the towers can't keep up.

import sparktowers { Key, Micros, Note, Velocity }

// Semitones above the key note, and lengths in eighth notes. Each line is a bar.
const bars: List<List<(Int, Int)>> = [
  [(0, 1), (2, 1), (3, 1), (5, 1), (7, 1), (3, 1), (7, 2)],
  [(6, 1), (2, 1), (6, 2), (5, 1), (1, 1), (5, 2)],
  [(0, 1), (2, 1), (3, 1), (5, 1), (7, 1), (3, 1), (7, 1), (12, 1)],
  [(10, 1), (7, 1), (3, 1), (7, 1), (10, 4)],
]

data Verse {
  eighth: Micros,
  velocity: Velocity,
  melody_keys: List<Key>,  // With two of these, the melody is played in octaves.
  chord_size: Size,
}

const verses: List<Verse> = [
  Verse { eighth: 230_000, velocity: 60, melody_keys: [59], chord_size: 0 },
  Verse { eighth: 195_000, velocity: 90, melody_keys: [71], chord_size: 2 },
  Verse { eighth: 160_000, velocity: 115, melody_keys: [83], chord_size: 3 },
  Verse { eighth: 130_000, velocity: 127, melody_keys: [83, 71], chord_size: 4 },
]

pub fn mountain_king() -> List<Note> {
  var notes = List<Note>(), start = 0
  for verse in verses {
    for number, bar in bars {
      add_melody(edit notes, verse, bar, start)
      add_accompaniment(edit notes, verse, number == bars.size - 1, start)
      start += 8 * verse.eighth
    }
  }

  notes.push(Note { start, length: 1_500_000, key: 83 })
  for key in [35, 47, 54, 59, 62, 66, 71] {
    notes.push(Note { start, length: 1_500_000, key, part: :accompaniment })
  }

  notes
}

fn add_melody(edit notes: List<Note>, verse: Verse, bar: [(Int, Int)], bar_start: Micros) {
  var start = bar_start
  for (step, eighths) in bar {
    length = eighths * verse.eighth - verse.eighth / 5
    for key in verse.melody_keys {
      notes.push(Note { start, length, key: key + step, velocity: verse.velocity })
    }

    start += eighths * verse.eighth
  }
}

// A bass note on each beat and a chord after it, in B minor or else D major.
fn add_accompaniment(edit notes: List<Note>, verse: Verse, is_major: Bool, bar_start: Micros) {
  bass = if is_major { [38, 45] } else { [35, 42] }
  chord = if is_major { [57, 62, 66, 69] } else { [59, 62, 66, 71] }
  for beat in 0..4 {
    on_beat = Note {
      start: bar_start + 2 * beat * verse.eighth,
      length: verse.eighth,
      key: bass[beat % 2],
      velocity: verse.velocity,
      part: :accompaniment,
    }

    notes.push(on_beat)
    for key in chord[..verse.chord_size] {
      after = on_beat.start + verse.eighth
      notes.push(Note { ..on_beat, start: after, key, velocity: verse.velocity * 2 / 3 })
    }
  }
}
