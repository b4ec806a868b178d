// What a low supply does to the sparks, and what a sagging melody does to the accompaniment.

import sparktowers { Counts, Note, Rig, Supply }
import ./outcome { Outcome, perform, six_of }

const bass = Note { start: 1_000_000, length: 500_000, key: 43, part: :accompaniment }

fn bass_strengths(outcome: Outcome) -> List<Int> {
  outcome.sparks.filter(spark => spark.part is :accompaniment).map(spark => spark.strength)
}

test "a bass note that joins a sagging melody sags with it" {
  melody = [84, 79].map(key => Note { start: 0, length: 2_000_000, key })
  outcome = perform(melody + [bass])
  strengths = bass_strengths(outcome)
  expect strengths.size == 49 and outcome.tally.accompaniment.weakened == 49
  expect strengths[..3] == [661, 651, 641] and strengths.max() == 668 and strengths.last() == 462
  expect outcome.sparks.filter(spark => spark.part is :melody) == perform(melody).sparks
}

test "a bass note sags with a melody on the other tower" {
  melody = Note { start: 0, length: 2_000_000, key: 81 }
  outcome = perform([melody, bass], Rig { supply: Supply { recharge: 60 } })
  strengths = bass_strengths(outcome)
  expect strengths[..3] == [647, 681, 680] and strengths.max() == 681 and strengths.last() == 442
  expect outcome.tally.accompaniment == Counts { altered: 49, weakened: 49 }
}

test "a melody that doesn't sag leaves the bass alone" {
  expect perform([Note { start: 0, length: 2_000_000, key: 69 }, bass]).tally.altered() == 0
}

test "a bass note sags after the melody has stopped, until the melody's reserve recovers" {
  melody = [84, 79].map(key => Note { start: 0, length: 1_000_000, key })
  outcome = perform(melody + [Note { ..bass, start: 1_001_000 }])
  expect bass_strengths(outcome) == [739] + List.filled(48, 1000)
}

test "a pulse that finds the supply empty is fired with no length, and counts as weakened" {
  notes = List.filled(2, Note { start: 0, length: 1, key: 69 })
  outcome = perform(notes, Rig { supply: Supply { reserve: 100 } })
  [left, right] = outcome.sparks else panic("each tower fires once")
  expect left.tower is :left and left.length == 1.5
  expect right.tower is :right and right.width == 100 and right.strength == 0
  expect right.length == 0.0 and six_of(outcome.tally.melody) == [1, 1, 0, 0, 1, 0]
}

test "one tower's pulses shorten the other's sparks" {
  rig = Rig { supply: Supply { reserve: 1000, recharge: 50 } }
  note = Note { start: 0, length: 500_000, key: 69 }
  expect perform([note], rig).tally.altered() == 0

  Outcome { sparks, tally } = perform([note, note], rig)
  last = sparks[sparks.size - 2]
  expect last.tower is :left and 500 < last.strength < 650 and last.length < 1.25
  expect tally.melody.weakened > 400 and tally.altered() == tally.melody.weakened
}
