// Laws about a whole performance. This file is only here for its proofs.

import ./engine/coil { Burst, is_rested, is_within_allowance, time_on, time_on_is_within_allowance }
import ./sparktowers { Note, Performance, Rig, Side, Spark }

// The sparks that a caller gets from either tower keep its rest and its allowance, whatever the
// score and the rig, and however far the performance has got.
pub fn sparks_keep_the_limits(notes: [Note], rig: Rig, side: Side, count: Size) -> List<Burst> {
  spec limits = rig.limits(side)

  claim is_rested(result, limits.rest)
  claim is_within_allowance(result, limits.window, limits.allowance)
  claim every from: Int {
    time_on(result, from, from + limits.window) <= limits.allowance
  }

  var performance = Performance(notes, rig), bursts = List<Burst>()
  for _ in 0..count {
    invariant performance.limits(side) == limits and bursts == performance.history(side)

    if performance.next() is some(spark) and spark.tower == side {
      bursts.push(Burst { start: spark.start, width: spark.width })
    }
  }

  prove every from: Int {
    time_on(bursts, from, from + limits.window) <= limits.allowance
  } by {
    time_on_is_within_allowance(bursts, limits, from)
  }

  bursts
}

// However many pulses were nudged before it, each spark is due on a beat of its note.
pub fn nudges_shift_nothing(notes: [Note], rig: Rig, count: Size) -> List<Spark> {
  claim every spark in result { spark.keeps_time(notes, rig) }

  var performance = Performance(notes, rig), sparks = List<Spark>()
  for _ in 0..count {
    invariant performance.score == notes and performance.rig == rig
    invariant identical(sparks, performance.sparks)

    if performance.next() is some(spark) { sparks.push(spark) }
  }

  sparks
}
