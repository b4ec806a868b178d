// Laws about a whole performance. This file is only here for its proofs.

import ./engine/coil { Burst, is_rested, is_within_allowance, time_on }
import ./engine/division { numbered }
import ./engine/spark { are_paid_for }
import ./engine/train { of_part }
import ./engine/performance { history_keeps_the_limits }
import ./sparktowers { Note, Performance, Rig, Side, Spark, Tally }

// The sparks that a caller gets from either tower keep its rest and its allowance, whatever the
// score and the rig, and however far the performance has got.
pub fn sparks_keep_the_limits(notes: [Note], rig: Rig, side: Side, count: Size) -> List<Burst> {
  spec limits = rig.limits(side)

  claim is_rested(result, limits.rest)
  claim is_within_allowance(result, limits.window, limits.allowance)
  claim every from: Int {
    time_on(result, from, from + limits.window) <= limits.allowance
  }

  var performance = Performance(notes, rig), bursts = List<Burst>()
  for _ in 0..count {
    invariant performance.limits(side) == limits and bursts == performance.history(side)

    if performance.next() is some(spark) and spark.tower == side {
      bursts.push(Burst { start: spark.start, width: spark.width })
    }
  }

  proof history_keeps_the_limits(performance, side)
  bursts
}

// However many pulses were nudged before it, each spark is due on a beat of its note.
pub fn nudges_shift_nothing(notes: [Note], rig: Rig, count: Size) -> List<Spark> {
  claim every spark in result { spark.keeps_time(notes, rig) }

  var performance = Performance(notes, rig), sparks = List<Spark>()
  for _ in 0..count {
    invariant performance.score == notes and performance.rig == rig
    invariant identical(sparks, performance.sparks)

    if performance.next() is some(spark) { sparks.push(spark) }
  }

  sparks
}

// Once a performance has been set up, it always gets to its end. Each pulse that the score asks for
// has then been counted once, as what became of it.
pub fn every_show_ends_with_every_pulse_counted(edit performance: Performance) -> Tally {
  claim never panics
  claim terminates
  claim performance.score == old performance.score and performance.next_start() is none
  claim identical(performance.melody(), (old performance).melody())
  claim result.describes(performance.sparks)
  claim result.total() == performance.score.sum(note => note.pulse_count())

  while performance.next_start() is not none {
    invariant performance.score == old performance.score
    invariant identical(performance.melody(), (old performance).melody())
    decreases performance.pending()

    _ = performance.next()
  }

  performance.tally()
}

// Two scores that have the same melody notes, at the same positions in their lists, give the very
// same melody sparks, whatever accompaniment either has or lacks.
pub fn accompaniment_gives_way(
  notes: [Note],
  other: [Note],
  rig: Rig,
) -> (Performance, Performance) {
  proved require of_part(numbered(notes), :melody) == of_part(numbered(other), :melody)

  claim result.0.next_start() is none and result.1.next_start() is none
  claim identical(
    result.0.sparks.filter(spark => spark.part is :melody),
    result.1.sparks.filter(spark => spark.part is :melody),
  )

  var first = Performance(notes, rig), second = Performance(other, rig)
  prove identical(first.melody(), second.melody())
  _ = every_show_ends_with_every_pulse_counted(edit first)
  _ = every_show_ends_with_every_pulse_counted(edit second)
  (first, second)
}

// No run of sparks takes more from the supply than it has.
pub proof fn the_supply_is_never_overdrawn(performance: Performance) {
  claim are_paid_for(performance.sparks, performance.rig.supply)
}
