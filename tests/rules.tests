// Checks the rules in NOTES.md on the sparks alone, with no thought for how they were scheduled.

import random
import sparktowers { Limits, Note, Part, Performance, Player, Rig, SampleRate, Side, Spark }
import ./outcome { perform }
import ./scenes { Texture, scene }

test "crowded scenes alter both parts in every way, and leave some pulses intact" {
  scenes = List.filled_by(100, seed => scene(u32(seed), :crowded))
  tallies = scenes.map(given => perform(given.notes, given.rig).tally)
  for counts in [tallies.map(each => each.melody), tallies.map(each => each.accompaniment)] {
    expect counts.count(each => each.intact > 0) > 10
    expect counts.count(each => each.nudged > 0) > 10
    expect counts.count(each => each.narrowed > 0) > 10
    expect counts.count(each => each.weakened > 0) > 10
    expect counts.count(each => each.dropped > 0) > 10
  }
}

test "a tower rests, and is within its allowance at every microsecond" (seed: u32) {
  given = scene(seed, each(Texture.all))
  sparks = perform(given.notes, given.rig).sparks
  for side in Side.all {
    limits = given.rig.limits(side)
    var is_on = List<Bool>()
    for spark in sparks.filter(each => each.tower == side) {
      expect is_on.is_empty() or spark.start - is_on.size >= limits.rest
      is_on.grow_to(spark.start, false)
      is_on.grow_by(spark.width, true)
    }

    var heat = 0, hottest = 0
    for now, on in is_on {
      heat += Int(on) - Int(now >= limits.window and is_on[now - limits.window])
      hottest = max(hottest, heat)
    }

    expect hottest <= limits.allowance
  }
}

test "the melody can't tell that the accompaniment is there" (seed: u32) {
  given = scene(seed, each(Texture.all))
  muted =
    given.notes.map(note => if note.part is :melody { note } else { Note { ..note, length: 0 } })
  together = perform(given.notes, given.rig)
  alone = perform(muted, given.rig)
  expect together.sparks.filter(spark => spark.part is :melody) == alone.sparks
  expect together.tally.melody == alone.tally.melody

  // Taking the accompaniment out of the list changes only the notes' numbers.
  numbers = List.filled_by(muted.size, at => at).filter(at => muted[at].part is :melody)
  solo = perform(numbers.map(at => muted[at]), given.rig)
  expect solo.sparks.map(spark => Spark { ..spark, note: numbers[spark.note] }) == alone.sparks
}

test "every pulse stays near its own beat, whatever befell the ones before" (seed: u32) {
  given = scene(seed, each(Texture.all))
  var last_beat = List.filled(given.notes.size, -1.0)
  for spark in perform(given.notes, given.rig).sparks {
    note = given.notes[spark.note]
    period = 1e6 / (440.0 * (F64(note.key - 69) / 12.0).exp2())
    beat = (F64(spark.due - note.start) / period).round()
    expect beat > last_beat[spark.note] and spark.due < note.start + note.length
    last_beat[spark.note] = beat

    // Times are rounded down to a microsecond.
    expect -0.001 < F64(note.start) + beat * period - F64(spark.due) < 1.001
    expect 0 <= spark.start - spark.due <= given.rig.limits(spark.tower).max_nudge
    expect F64(spark.start - spark.due) <= period / 2.0
  }
}

test "a note alone on its tower never has two pulses nudged in a row" (seed: u32) {
  var rng = random.new(seed)
  rig = scene(seed, :crowded).rig
  note = Note { start: 0, length: 20_000, key: 80 + rng.below(48), part: each(Part.all) }
  sparks = perform([note], rig).sparks
  for at in 1..sparks.size {
    expect not (sparks[at - 1].is_nudged() and sparks[at].is_nudged())
  }
}

test "no run of sparks takes more than the supply stores and gains meanwhile" (seed: u32) {
  given = scene(seed, each(Texture.all))
  supply = given.rig.supply
  sparks = perform(given.notes, given.rig).sparks
  expect sparks.map(spark => spark.start).is_sorted()
  for from, first in sparks {
    var taken = 0
    for spark in sparks[from..] {
      taken += spark.width * spark.strength
      expect taken <= 2 * supply.reserve * 1000 + (spark.start - first.start) * supply.recharge
    }
  }
}

test "every pulse is counted once" (seed: u32) {
  given = scene(seed, each(Texture.all))
  outcome = perform(given.notes, given.rig)
  intact = outcome.sparks.count(spark => {
    spark.start == spark.due and spark.width == spark.wanted_width and spark.strength == 1000
  })

  expect outcome.tally.melody.intact + outcome.tally.accompaniment.intact == intact
  expect outcome.tally.altered() == given.notes.sum(note => note.pulse_count()) - intact
}

// These are drawn from the whole of each range, so a note may last a year.
test "any rig starts to play any score" (notes: List<Note>, rig: Rig, sample_rate: SampleRate) {
  set_time_limit(120s)

  var player = Player(notes, rig, sample_rate), left = [F32(0); 256], right = [F32(0); 256]
  block = player.play(edit left, edit right)
  expect left.all(sample => sample.abs() <= 1.0) and right.all(sample => sample.abs() <= 1.0)
  expect block.longest_left <= rig.left.reach and block.longest_right <= rig.right.reach
}

test "any rig gets through thousands of sparks of any score" (notes: List<Note>, rig: Rig) {
  set_time_limit(120s)

  // The notes are brought together, since two that are drawn from a whole year seldom meet.
  together = notes.map(note => {
    Note { ..note, start: note.start % 100_000, length: note.length % 2_000_000 }
  })

  var performance = Performance(together, rig), fired = 0
  while fired < 5000 and performance.next() is not none { fired += 1 }
  tally = performance.tally()
  counted = tally.melody.intact + tally.accompaniment.intact + tally.altered()
  asked = together.sum(note => note.pulse_count())
  expect if performance.next_start() is none { counted == asked } else { counted < asked }
}

test "a pinned note never sparks on the other tower" (seed: u32) {
  given = scene(seed, :pinned)
  for spark in perform(given.notes, given.rig).sparks {
    if given.notes[spark.note].pin is some(side) { expect spark.tower == side }
  }
}
