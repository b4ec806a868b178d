import ./rig { Supply }
import ./score { year }
import ./spark { Counts }

fn perform(notes: [Note], rig: Rig = Rig {}) -> (List<Spark>, Tally) {
  var performance = Performance(notes, rig), sparks = List<Spark>()
  while performance.next_start() is some(start) {
    spark = performance.next() else panic("a spark was announced")
    expect spark.start == start
    sparks.push(spark)
  }

  expect performance.next() is none
  (sparks, performance.tally())
}

test "an empty score has no sparks" {
  (sparks, tally) = perform([])
  expect sparks.is_empty() and tally == Tally {}
}

test "a gentle duet isn't altered at all" {
  (sparks, tally) = perform([
    Note { start: 0, length: 999_999, key: 69 },
    Note { start: 0, length: 999_999, key: 57, part: :accompaniment },
  ])

  expect tally == Tally { melody: Counts { intact: 440 }, accompaniment: Counts { intact: 220 } }
  expect sparks.all(spark => spark.length == 1.5 and (spark.tower is :left) == (spark.note == 0))
}

test "a quarter of the width makes half the spark" {
  (sparks, _) = perform([Note { start: 0, length: 1, key: 60, velocity: 31 }])
  expect sparks[0].width == 25 and sparks[0].length == 0.75
}

test "one tower's pulses shorten the other's sparks" {
  rig = Rig { supply: Supply { reserve: 1000, recharge: 50 } }
  note = Note { start: 0, length: 500_000, key: 69 }
  expect perform([note], rig).1.altered() == 0

  (sparks, tally) = perform([note, note], rig)
  last = sparks[sparks.size - 2]
  expect last.tower is :left and 500 < last.strength < 650 and last.length < 1.25
  expect tally.melody.weakened > 400 and tally.altered() == tally.melody.weakened
}

test "the pulses of a note that's left out are counted as dropped" {
  notes = List.filled(16, Note { start: 0, length: 1, key: 60 })
    + [Note { start: 0, length: 999_999, key: 69 }]

  expect Performance(notes).left_out == [16]
  expect perform(notes).1.melody == Counts { intact: 2, altered: 454, nudged: 4, dropped: 450 }
}

test "the latest and longest notes keep time" {
  (sparks, _) = perform([Note { start: year, length: 5000, key: 69 }])
  expect sparks.map(spark => spark.start - year) == [0, 2272, 4545]

  var endless = Performance([Note { start: year, length: year, key: 127 }])
  expect endless.next()?.start == year
}

test "a score may ask for as many pulses as a count can hold" {
  endless = Note { start: 0, length: year, key: 127 }
  most = max_pulses / endless.pulse_count()
  var performance = Performance(List.filled(most, endless))
  expect performance.next() is not none and performance.left_out.size == most - 16
  expect performance.tally().altered() >= (most - 16) * endless.pulse_count()
}

test "a repeated note that lasts a whole number of periods doesn't collide with itself" {
  (_, tally) =
    perform(List.filled_by(8, i => Note { start: i * 500_000, length: 500_000, key: 57 }))
  expect tally.melody == Counts { intact: 8 * 110 }
}

test "a trill that's too hot is narrowed, and doesn't stutter" {
  trill = List.filled_by(80, i => Note { start: i * 25_000, length: 24_500, key: 96 + i % 2 * 2 })
  expect perform(trill).1.melody.dropped == 0
}

test "every note of a hot scale is heard, in a window that holds several" {
  limits = Limits { window: 1_000_000, allowance: 50_000 }
  scale = List.filled_by(32, i => Note { start: i * 125_000, length: 120_000, key: 84 + i % 8 })
  (sparks, _) = perform(scale, Rig { left: limits, right: limits })
  expect Set.of(sparks.map(spark => spark.note)).size == 32
}
