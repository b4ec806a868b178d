// What a tower's allowance does to notes that ask for too much heat.

import random
import sparktowers { Limits, Note, Part, Rig, Spark, Supply }
import ./outcome { perform, six_of }

test "accompaniment asks for heat while it waits for the melody, even if it's then dropped" {
  limits = Limits { window: 500, allowance: 300 }
  melody = [300, 650, 1100].map(start => Note { start, length: 1, key: 60, pin: :left })
  high = Note { start: 200, length: 1000, key: 108, part: :accompaniment, pin: :left }
  outcome = perform(melody + [high], Rig { left: limits, right: limits })
  sparks = outcome.sparks.filter(spark => spark.part is :accompaniment)
  expect sparks.map(spark => (spark.due, spark.start, Int(spark.width))) == [(916, 916, 33)]
  expect six_of(outcome.tally.accompaniment) == [0, 5, 0, 1, 0, 4]
}

test "a pulse counts in full in a window that it starts in, so pulses that would fit are narrowed" {
  limits = Limits { full_width: 2000, window: 5000, allowance: 5000 }
  rig = Rig { left: limits, right: limits, supply: Supply { recharge: 2000 } }
  outcome = perform([Note { start: 0, length: 1_000_000, key: 69 }], rig)
  expect outcome.sparks.all(spark => spark.width == 1666)
  expect six_of(outcome.tally.melody) == [0, 440, 0, 440, 0, 0]
}

test "a note whose share is under a microsecond a pulse runs out of heat" {
  limits = Limits { allowance: 50 }
  outcome =
    perform([Note { start: 0, length: 1_000_000, key: 96 }], Rig { left: limits, right: limits })
  expect outcome.sparks.all(spark => spark.width == 1)
  expect six_of(outcome.tally.melody) == [0, 2094, 0, 1000, 0, 1094]
}

test "a trill that's too hot is narrowed, and doesn't stutter" {
  trill = List.filled_by(80, i => Note { start: i * 25_000, length: 24_500, key: 96 + i % 2 * 2 })
  expect perform(trill).tally.melody.dropped == 0
}

test "every note of a hot scale is heard, in a window that holds several" {
  limits = Limits { window: 1_000_000, allowance: 50_000 }
  scale = List.filled_by(32, i => Note { start: i * 125_000, length: 120_000, key: 84 + i % 8 })
  sparks = perform(scale, Rig { left: limits, right: limits }).sparks
  expect Set.of(sparks.map(spark => spark.note)).size == 32
}

// One note after another, far enough apart that no pulse is nudged.
fn random_line(edit rng: random.Rng, part: Part) -> List<Note> {
  var notes = List<Note>(), start = 0
  for _ in 0..1 + rng.below(20) {
    length = 1 + rng.below(if rng.below(4) == 0 { 40_000 } else { 8000 })
    notes.push(Note { start, length, key: 60 + rng.below(40), velocity: 32 + rng.below(96), part })
    start += length + 250 + rng.below(2) * rng.below(10_000)
  }

  notes
}

// What's asked for in the window that starts on each pulse.
fn heats_asked(sparks: [Spark], window: Int) -> List<Int> {
  sparks.map(first => {
    sparks.filter(spark => 0 <= spark.due - first.due < window).sum(spark => spark.wanted_width)
  })
}

test "heat costs a line no pulses, and narrows only its hot passages, in proportion" (seed: u32) {
  var rng = random.new(seed)
  notes = random_line(edit rng, each(Part.all))
  window = 1 + rng.below(if rng.below(2) == 0 { 10_000 } else { 200_000 })
  cool = Limits { window, allowance: 60_000_000 }
  asked = perform(notes, Rig { left: cool, right: cool }).sparks
  heats = heats_asked(asked, window)
  hottest = heats.max() else panic("there's a note")
  limits = Limits { window, allowance: hottest * (10 + rng.below(110)) / 100 }
  sparks = perform(notes, Rig { left: limits, right: limits }).sparks
  expect sparks.size == notes.sum(note => note.pulse_count())

  hot_starts = List.filled_by(asked.size, at => at).filter(at => heats[at] > limits.allowance)
  for spark in sparks {
    expect spark.width >= min(spark.wanted_width, spark.wanted_width * limits.allowance / hottest)
    expect spark.is_narrowed() == hot_starts.any(at => 0 <= spark.due - asked[at].due < window)
  }
}

test "heat costs accompaniment no pulses, wherever the melody falls, if it leaves some" (
  seed: u32,
) {
  var rng = random.new(seed)
  melody = random_line(edit rng, :melody)
  accompaniment = random_line(edit rng, :accompaniment)
  window = 1 + rng.below(if rng.below(2) == 0 { 10_000 } else { 200_000 })
  hottest = [melody, accompaniment].map(line => {
    heats_asked(perform(line).sparks, window).max() else panic("there's a note")
  })

  // Every note goes to the left tower. With no rest, a nudge always finds a pulse its place.
  allowance = hottest[0] + hottest[1] * (10 + rng.below(110)) / 100
  rig = Rig {
    left: Limits { rest: 0, window, allowance },
    right: Limits { window: 60_000_000, allowance: 1 },
  }

  outcome = perform(melody + accompaniment, rig)
  expect outcome.sparks.all(spark => spark.tower is :left)
  expect outcome.tally.accompaniment.dropped == 0
}
