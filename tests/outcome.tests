// Plays a score through, for tests that look at what came of it.

import sparktowers { Counts, Note, Performance, Rig, Spark, Tally }

pub data Outcome { sparks: List<Spark>, tally: Tally }

pub fn perform(notes: [Note], rig: Rig = Rig {}) -> Outcome {
  var performance = Performance(notes, rig), sparks = List<Spark>()
  while performance.next_start() is some(start) {
    spark = performance.next() else panic("a spark was announced")
    expect spark.start == start
    sparks.push(spark)
  }

  expect performance.next() is none
  Outcome { sparks, tally: performance.tally() }
}

pub fn six_of(counts: Counts) -> List<Int> {
  [counts.intact, counts.altered, counts.nudged, counts.narrowed, counts.weakened, counts.dropped]
}

// When each pulse that was never fired was due, in order.
pub fn drops_in(notes: [Note], sparks: [Spark]) -> List<Int> {
  fired = Set.of(sparks.map(spark => (spark.note, spark.due)))
  var drops = List<Int>()
  for number, note in notes {
    hertz = 440.0 * (F64(note.key - 69) / 12.0).exp2()
    period = (65_536e6 / hertz).ceil().to_int() else panic("it's finite")
    for beat in 0..(note.length * 65_536).ceil_div(period) {
      due = note.start + beat * period / 65_536
      if not fired.has((number, due)) { drops.push(due) }
    }
  }

  drops.sorted()
}
