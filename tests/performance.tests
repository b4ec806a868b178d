// A whole performance of the plainest scores, and of the largest.

import sparktowers { Counts, Note, Performance, Tally }
import ../engine/score { max_pulses, year }
import ./outcome { Outcome, perform }

test "an empty score has no sparks" {
  Outcome { sparks, tally } = perform([])
  expect sparks.is_empty() and tally == Tally {}
}

test "a gentle duet isn't altered at all" {
  Outcome { sparks, tally } = perform([
    Note { start: 0, length: 999_999, key: 69 },
    Note { start: 0, length: 999_999, key: 57, part: :accompaniment },
  ])

  expect tally == Tally { melody: Counts { intact: 440 }, accompaniment: Counts { intact: 220 } }
  expect sparks.all(spark => spark.length == 1.5 and (spark.tower is :left) == (spark.note == 0))
}

test "a quarter of the width makes half the spark" {
  sparks = perform([Note { start: 0, length: 1, key: 60, velocity: 31 }]).sparks
  expect sparks[0].width == 25 and sparks[0].length == 0.75
}

test "the pulses of a note that's left out are counted as dropped" {
  notes = List.filled(16, Note { start: 0, length: 1, key: 60 })
    + [Note { start: 0, length: 999_999, key: 69 }]

  expect Performance(notes).left_out == [16]
  expect perform(notes).tally.melody == Counts { intact: 2, altered: 454, nudged: 4, dropped: 450 }
}

test "the latest and longest notes keep time" {
  sparks = perform([Note { start: year, length: 5000, key: 69 }]).sparks
  expect sparks.map(spark => spark.start - year) == [0, 2272, 4545]

  var endless = Performance([Note { start: year, length: year, key: 127 }])
  expect endless.next()?.start == year
}

test "a score may ask for as many pulses as a count can hold" {
  endless = Note { start: 0, length: year, key: 127 }
  most = max_pulses / endless.pulse_count()
  var performance = Performance(List.filled(most, endless))
  expect performance.next() is not none and performance.left_out.size == most - 16
  expect performance.tally().altered() >= (most - 16) * endless.pulse_count()
}

test "a repeated note that lasts a whole number of periods doesn't collide with itself" {
  tally =
    perform(List.filled_by(8, i => Note { start: i * 500_000, length: 500_000, key: 57 })).tally
  expect tally.melody == Counts { intact: 8 * 110 }
}
