// Who waits when pulses meet on a tower, and what that does to the pulses after them.

import sparktowers { Key, Limits, Note, Part, Rig }
import ./outcome { Outcome, drops_in, perform, six_of }

const long_rest = Rig { left: Limits { rest: 1000 }, right: Limits { rest: 1000 } }

// Plays a note on the left, just after one pulse of another.
fn after_a_click(note: Note, rig: Rig = long_rest) -> Outcome {
  perform([Note { start: 0, length: 1000, key: 45, pin: :left }, Note { ..note, pin: :left }], rig)
}

// When each of a note's sparks was due, and when it started.
fn times_of(note: Size, outcome: Outcome) -> List<(Int, Int)> {
  outcome.sparks.filter(spark => spark.note == note).map(spark => (spark.due, spark.start))
}

test "a melody pulse is dropped if a nudge would hold up the next of its note" {
  outcome = after_a_click(Note { start: each(550, 1063), length: 200_000, key: 81 })
  expect six_of(outcome.tally.melody) == [176, 1, 0, 0, 0, 1]
  expect times_of(1, outcome)[0].0 > 1100
}

test "a pulse of accompaniment is dropped if a nudge would hold up the next of its note" {
  outcome = after_a_click(Note { start: 550, length: 200_000, key: 81, part: :accompaniment })
  expect six_of(outcome.tally.accompaniment) == [175, 1, 0, 0, 0, 1]
}

test "a pulse is nudged if its rest ends just as the next of its note is due" {
  outcome = after_a_click(Note { start: 1064, length: 200_000, key: 81, part: each(Part.all) })
  expect times_of(1, outcome)[..2] == [(1064, 1100), (2200, 2200)]
  expect six_of(after_a_click(Note { start: 1064, length: 200_000, key: 81 }).tally.melody)
    == [176, 1, 1, 0, 0, 0]
}

test "a note's last pulse has no next one to hold up" {
  outcome = after_a_click(Note { start: 550, length: 1000, key: 81, part: each(Part.all) })
  expect times_of(1, outcome) == [(550, 1100)]
}

test "a high note's first pulse is dropped, and the rest are on time" {
  times = times_of(1, after_a_click(Note { start: 56, length: 200_000, key: 108 }, Rig {}))
  expect times.size == 837 and times[0].0 > 56 and times.all(((due, start)) => start == due)
}

test "a nudged pulse only has to fit at the width that it gets" {
  outcome = after_a_click(Note { start: 150, length: 200_000, key: 108 }, Rig {})
  times = times_of(1, outcome)
  expect times[0] == (150, 173) and outcome.sparks[1].width == 23
  expect times.size == 838 and times[1..].all(((due, start)) => start == due)
}

fn chord(keys: [Key], part: Part = :melody) -> Outcome {
  perform(keys.map(key => Note { start: 0, length: 1_000_000, key, part }))
}

test "the first note of an octave goes first at every tie" {
  outcome = chord([81, 83, 69], each(Part.all))
  expect times_of(0, outcome).count(((due, start)) => start == due) == 880
  expect times_of(2, outcome).count(((due, start)) => start > due) == 440
  expect outcome.tally.melody.dropped + outcome.tally.accompaniment.dropped == 0
}

test "a high note only loses the pulses that are due just after its octave's" {
  outcome = chord([102, 104, 90])
  lower_dues = times_of(2, outcome).map(times => times.0)
  drops = drops_in([Note { start: 0, length: 1_000_000, key: 102 }], outcome.sparks)
  expect outcome.tally.melody.dropped == 17 and drops.size == 17
  expect drops.all(due => lower_dues.has(due - 1))
}

test "a nudge can carry one more of a note's pulses into a window" {
  notes = [
    Note { start: 0, length: 200_000, key: 62 },
    Note { start: 0, length: 100_000, key: 76, part: :accompaniment },
    Note { start: 0, length: 100_000, key: 54 },
  ]

  expect perform(notes).sparks.size == 59 + 66 + 19
}
