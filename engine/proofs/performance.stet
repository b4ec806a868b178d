// Carries what's proved of each tower's pulses over to the sparks that a caller gets.

part of performance

// The spark of a tower's upcoming pulse is true to its note, takes its turn and is counted once.
// `left` and `right` are the towers once it has been fired.
proof fn follows_the_score(
  spark: Spark,
  pulse: Pulse,
  before: Performance,
  left: Tower,
  right: Tower,
) {
  spec score = before.score
  spec rig = before.rig
  spec tower = if spark.tower is :left { before.left } else { before.right }

  require tower.upcoming == pulse, is_spark_of(spark, pulse)
  require if spark.tower is :left {
    left.took_in_turn(pulse, tower) and identical(right, before.right)
  } else {
    right.took_in_turn(pulse, tower) and identical(left, before.left)
  }

  spec sparks = before.sparks + [spark]
  claim spark.keeps_time(score, rig) and spark.clears_its_next_beat(score, rig)
  claim spark.keeps_its_pin(score)
  claim take_their_turns(sparks) and have_had_their_turns(sparks, left, right)
  claim every side: Side {
    bursts_on(side, sparks)
      == bursts_on(side, before.sparks) + if side == spark.tower { [pulse.burst()] } else { [] }
  }

  claim every from: Time {
    every to: Time {
      unfired_between(score, sparks, from, to)
        == unfired_between(score, before.sparks, from, to) - Int(from <= spark.due < to)
    }
  }

  is_true_to_its_note(spark, pulse, tower.notes, score, rig)
}

spec fn is_spark_of(spark: Spark, pulse: Pulse) -> Bool {
  spark.note == pulse.request.note
    and spark.due == pulse.request.due
    and spark.part == pulse.part
    and spark.start == pulse.start
    and spark.width == pulse.width
}

proof fn is_true_to_its_note(
  spark: Spark,
  pulse: Pulse,
  notes: [Numbered],
  score: [Note],
  rig: Rig,
) {
  require are_in(notes, score), keep_their_pins(notes, spark.tower)
  require pulse.is_from(notes, rig.limits(spark.tower)), is_spark_of(spark, pulse)

  claim spark.keeps_time(score, rig)
  claim spark.clears_its_next_beat(score, rig)
  claim spark.keeps_its_pin(score)
}

// Whether no pulse that's still to be fired should have gone before one of these sparks.
spec fn have_had_their_turns(sparks: [Spark], left: Tower, right: Tower) -> Bool {
  opaque

  every spark in sparks {
    spec turn = Turn { due: spark.due, note: spark.note }
    if spark.tower is :left {
      left.has_reached(spark.part, turn)
    } else {
      right.has_reached(spark.part, turn)
    }
  }
}

pub proof fn history_keeps_the_limits(performance: Performance, side: Side) {
  spec bursts = performance.history(side)
  spec limits = performance.limits(side)
  claim bursts == bursts_on(side, performance.sparks) and limits == performance.rig.limits(side)
  claim is_rested(bursts, limits.rest)
    and is_within_allowance(bursts, limits.window, limits.allowance)
  claim every from: Int {
    time_on(bursts, from, from + limits.window) <= limits.allowance
  } by {
    time_on_is_within_allowance(bursts, limits, from)
  }
}

// The sparks that two towers' plans would make with no accompaniment, from a reserve that holds
// `stored` at the time `now`.
spec fn powered(left: [Pulse], right: [Pulse], stored: Int, now: Int, rig: Rig) -> [Spark] {
  opaque

  decreases left.size + right.size

  if left.size + right.size == 0 { return [] }
  side: Side = if right.size == 0 or (left.size > 0 and left[0].start <= right[0].start) {
    :left
  } else {
    :right
  }

  pulse = if side is :left { left[0] } else { right[0] }
  charged = recharged(stored, pulse.start - now, rig)
  strength = strength_from(charged, pulse.width, rig.supply)
  kept = charged - pulse.width * strength
  [spark_of(pulse, strength, side, rig.limits(side))]
    + if side is :left {
      powered(left[1..], right, kept, pulse.start, rig)
    } else {
      powered(left, right[1..], kept, pulse.start, rig)
    }
}

spec fn recharged(stored: Int, micros: Int, rig: Rig) -> Size {
  max(0, min(stored + micros * rig.supply.recharge, rig.supply.reserve * 1000))
}

// Firing the earliest pulse takes the melody's next spark if it's melody, and changes nothing if
// not.
proof fn keeps_the_melody(
  pulse: Pulse,
  side: Side,
  before: Performance,
  left_after: [Pulse],
  right_after: [Pulse],
) {
  spec left = before.left.to_come()
  spec right = before.right.to_come()
  spec stored = before.charge.melody
  spec now = before.now
  spec rig = before.rig
  spec is_melody = pulse.part is :melody

  require left == if is_melody and side is :left { [pulse] + left_after } else { left_after }
  require right == if is_melody and side is :right { [pulse] + right_after } else { right_after }
  require now <= pulse.start, right.size == 0 or pulse.start <= right[0].start
  require left.size == 0 or pulse.start + Int(side is :right) <= left[0].start

  spec charged = recharged(stored, pulse.start - now, rig)
  spec strength = strength_from(charged, pulse.width, rig.supply)
  claim identical(
    powered(left, right, stored, now, rig),
    if is_melody {
      [spark_of(pulse, strength, side, rig.limits(side))]
        + powered(left_after, right_after, charged - pulse.width * strength, pulse.start, rig)
    } else {
      powered(left_after, right_after, charged, pulse.start, rig)
    },
  )

  // Accompaniment only cuts the melody's wait in two, which recharges it just as much.
  if not is_melody {
    if left.size > 0 {
      waits_add_up(stored, pulse.start - now, left[0].start - pulse.start, rig)
    }

    if right.size > 0 {
      waits_add_up(stored, pulse.start - now, right[0].start - pulse.start, rig)
    }
  }
}

proof fn waits_add_up(stored: Size, first: Int, second: Int, rig: Rig) {
  require first >= 0, second >= 0

  claim recharged(recharged(stored, first, rig), second, rig)
    == recharged(stored, first + second, rig)
}

// Whether the supply holds no more than it could have, given what each run of sparks until now
// took.
spec fn is_left_over(stored: Int, sparks: [Spark], now: Int, supply: Supply) -> Bool {
  opaque

  every first in 0..sparks.size {
    charge_for(sparks[first..]) + stored
      <= 2 * supply.reserve * 1000 + (now - sparks[first].start) * supply.recharge
  }
}

// `charge` is what's left once the spark has been powered.
proof fn follows_the_supply(spark: Spark, before: Performance, charge: Charge) {
  spec supply = before.rig.supply
  spec charged = charge.total() + spark.width * spark.strength
  spec as_melody =
    strength_from(melody_reserve(before.sparks, spark.start, supply), spark.width, supply)

  require charged <= 2 * supply.reserve * 1000
  require charged <= before.charge.total() + (spark.start - before.now) * supply.recharge
  require spark.strength <= as_melody, spark.part is :accompaniment or spark.strength == as_melody

  spec sparks = before.sparks + [spark]
  claim are_paid_for(sparks, supply) and is_left_over(charge.total(), sparks, spark.start, supply)
  claim sag_with_the_melody(sparks, supply)
}

pub proof fn next_to_come(performance: Performance) {
  claim if performance.to_come().first() is some(spark) { performance.next_start() == spark.start }
}

proof fn only_add_up(notes: [Numbered], from: Time, to: Time) {
  require from <= to

  claim pulses_before(unnumbered(notes), from) <= pulses_before(unnumbered(notes), to)
}

// The count of altered pulses grows with time, until it's the whole tally's.
pub proof fn altered_grows(performance: Performance, from: Time, to: Time) {
  require from <= to

  claim 0
    <= performance.altered_before(from)
    <= performance.altered_before(to)
    <= performance.altered()
  claim performance.altered_before(last_time) == performance.altered()

  spec sparks = performance.sparks
  drops_add_up(performance, from, to)
  drops_add_up(performance, to, last_time)
  are_intact_or_altered(performance.counted, sparks)
  are_due_before(sparks, last_time, performance.score, performance.rig)
  prove every note in performance.score { note.pulses_before(last_time) == note.pulse_count() }
  prove performance.backlog(last_time) == performance.pending()
}

proof fn drops_add_up(performance: Performance, from: Time, to: Time) {
  require from <= to

  claim performance.dropped_between(0, to)
    == performance.dropped_between(0, from) + performance.dropped_between(from, to)

  // Each of the three terms splits at `from`.
  splits_at(performance.left, from, to)
  splits_at(performance.right, from, to)
  prove unfired_between(performance.score, performance.sparks, 0, to)
    == unfired_between(performance.score, performance.sparks, 0, from)
      + unfired_between(performance.score, performance.sparks, from, to)
}

proof fn splits_at(tower: Tower, from: Time, to: Time) {
  require from <= to

  claim tower.pending_between(0, to)
    == tower.pending_between(0, from) + tower.pending_between(from, to)
}

pub proof fn are_intact_or_altered(tally: Tally, sparks: [Spark]) {
  require tally.describes(sparks)

  claim tally.melody.intact + tally.accompaniment.intact + sparks.count(spark => spark.is_altered())
    == sparks.size
}

pub proof fn are_due_before(sparks: [Spark], time: Time, score: [Note], rig: Rig) {
  require every spark in sparks { spark.keeps_time(score, rig) }
  require time == last_time or every spark in sparks { spark.start < time }

  claim unfired_between(score, sparks, 0, time) == pulses_before(score, time) - sparks.size

  prove every spark in sparks { 0 <= spark.due < time }
}
