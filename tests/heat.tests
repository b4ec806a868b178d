// What a tower's allowance does to notes that ask for too much heat.

import sparktowers { Limits, Note, Rig, Supply }
import ./scenes { perform, six_of }

test "accompaniment asks for heat while it waits for the melody, even if it's then dropped" {
  limits = Limits { window: 500, allowance: 300 }
  melody = [300, 650, 1100].map(start => Note { start, length: 1, key: 60, pin: :left })
  high = Note { start: 200, length: 1000, key: 108, part: :accompaniment, pin: :left }
  outcome = perform(melody + [high], Rig { left: limits, right: limits })
  sparks = outcome.sparks.filter(spark => spark.part is :accompaniment)
  expect sparks.map(spark => (spark.due, spark.start, Int(spark.width))) == [(916, 916, 33)]
  expect six_of(outcome.tally.accompaniment) == [0, 5, 0, 1, 0, 4]
}

test "a pulse counts in full in a window that it starts in, so pulses that would fit are narrowed" {
  limits = Limits { full_width: 2000, window: 5000, allowance: 5000 }
  rig = Rig { left: limits, right: limits, supply: Supply { recharge: 2000 } }
  outcome = perform([Note { start: 0, length: 1_000_000, key: 69 }], rig)
  expect outcome.sparks.all(spark => spark.width == 1666)
  expect six_of(outcome.tally.melody) == [0, 440, 0, 440, 0, 0]
}

test "a note whose share is under a microsecond a pulse runs out of heat" {
  limits = Limits { allowance: 50 }
  outcome =
    perform([Note { start: 0, length: 1_000_000, key: 96 }], Rig { left: limits, right: limits })
  expect outcome.sparks.all(spark => spark.width == 1)
  expect six_of(outcome.tally.melody) == [0, 2094, 0, 1000, 0, 1094]
}
