// Carries what's proved of each tower's pulses over to the sparks that a caller gets.

part of performance

proof fn is_on_time(spark: Spark, pulse: Pulse, notes: [Numbered], score: [Note], rig: Rig) {
  require are_in(notes, score), pulse.is_from(notes, rig.limits(spark.tower))
  require spark.note == pulse.request.note, spark.due == pulse.request.due
  require spark.part == pulse.part, spark.start == pulse.start

  claim spark.keeps_time(score, rig)

  spec limits = rig.limits(spark.tower)
  unfold pulse.is_from(notes, limits)
  if notes.first_where(each => each.note.part == pulse.part and pulse.request.is_from(each, limits))
      is some(source) {
    unfold pulse.request.is_from(source, limits)
    unfold spark.keeps_time(score, rig)
  }
}

pub proof fn history_keeps_the_limits(performance: Performance, side: Side) {
  spec bursts = performance.history(side)
  spec limits = performance.limits(side)
  claim is_rested(bursts, limits.rest)
    and is_within_allowance(bursts, limits.window, limits.allowance)
  claim every from: Int {
    time_on(bursts, from, from + limits.window) <= limits.allowance
  } by {
    time_on_is_within_allowance(bursts, limits, from)
  }

  cases side
}
