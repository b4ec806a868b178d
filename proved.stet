// Laws about a whole performance. This file is only here for its proofs.

import ./engine/coil { Burst, is_rested, is_within_allowance, time_on }
import ./engine/numbering { numbered, of_part }
import ./engine/performance { goes_on_from, history_keeps_the_limits, next_to_come }
import ./engine/player { frame_at, reports_in_time }
import ./engine/report { add_up_to, counts_in, have_one_total }
import ./engine/score { pulses_in, pulses_in_part }
import ./engine/spark {
  are_paid_for, bursts_on, sag_with_the_melody, take_their_turns, unfired_between,
}
import ./sparktowers {
  Bar, Note, Performance, Piece, Player, Rig, SampleRate, Side, Spark, Tally, Time,
}

// The sparks that a caller gets from either tower keep its rest and its allowance, whatever the
// score and the rig, and however far the performance has got.
pub fn sparks_keep_the_limits(notes: [Note], rig: Rig, side: Side, count: Size) -> List<Burst> {
  spec limits = rig.limits(side)

  claim is_rested(result, limits.rest)
  claim is_within_allowance(result, limits.window, limits.allowance)
  claim every from: Int {
    time_on(result, from, from + limits.window) <= limits.allowance
  }

  var performance = Performance(notes, rig), bursts = List<Burst>()
  for _ in 0..count {
    invariant performance.limits(side) == limits and bursts == performance.history(side)

    if performance.next() is some(spark) and spark.tower == side {
      bursts.push(Burst { start: spark.start, width: spark.width })
    }
  }

  proof history_keeps_the_limits(performance, side)
  bursts
}

// However many pulses were nudged before it, each spark is due on a beat of its note. A nudged one
// never keeps its tower busy past the next beat.
pub fn nudges_shift_nothing(notes: [Note], rig: Rig, count: Size) -> List<Spark> {
  claim every spark in result { spark.keeps_time(notes, rig) }
  claim every spark in result { spark.clears_its_next_beat(notes, rig) }

  var performance = Performance(notes, rig), sparks = List<Spark>()
  for _ in 0..count {
    invariant performance.score == notes and performance.rig == rig
    invariant identical(sparks, performance.sparks)

    if performance.next() is some(spark) { sparks.push(spark) }
  }

  sparks
}

// Once a performance has been set up, it always gets to its end. Each pulse that the score asks for
// has then been counted once, as what became of it.
pub fn every_show_ends_with_every_pulse_counted(edit performance: Performance) -> Tally {
  claim never panics
  claim terminates
  claim goes_on_from(performance, old performance) and performance.next_start() is none
  claim result.describes(performance.sparks)
  claim result.total() == pulses_in(performance.score)
  claim result.accompaniment.total() == pulses_in_part(performance.score, :accompaniment)

  while performance.next_start() is not none {
    decreases performance.pending()

    spec before = performance
    spark = performance.next() else panic("a spark was announced")
    prove identical(before.to_come(), [spark] + performance.to_come())
  }

  performance.tally()
}

// Two scores that have the same melody notes, at the same positions in their lists, give the very
// same melody sparks, whatever accompaniment either has or lacks.
pub fn accompaniment_gives_way(
  notes: [Note],
  other: [Note],
  rig: Rig,
) -> (Performance, Performance) {
  proved require of_part(numbered(notes), :melody) == of_part(numbered(other), :melody)

  claim result.0.next_start() is none and result.1.next_start() is none
  claim identical(
    result.0.sparks.filter(spark => spark.part is :melody),
    result.1.sparks.filter(spark => spark.part is :melody),
  )

  var first = Performance(notes, rig), second = Performance(other, rig)
  _ = every_show_ends_with_every_pulse_counted(edit first)
  _ = every_show_ends_with_every_pulse_counted(edit second)
  (first, second)
}

// A pinned note never sparks on the other tower.
pub proof fn pinned_notes_stay_on_their_towers(performance: Performance) {
  claim every spark in performance.sparks {
    if performance.score[spark.note].pin is some(side) { spark.tower == side }
  }
}

// Pulses of one part that are due on a tower in the same microsecond fire in the score's order.
pub proof fn tied_pulses_go_in_the_scores_order(performance: Performance) {
  claim take_their_turns(performance.sparks)
}

// No run of sparks takes more from the supply than it has.
pub proof fn the_supply_is_never_overdrawn(performance: Performance) {
  claim are_paid_for(performance.sparks, performance.rig.supply)
}

// Accompaniment is never stronger than a melody pulse of its width would be at that moment.
pub proof fn accompaniment_sags_with_the_melody(performance: Performance) {
  claim sag_with_the_melody(performance.sparks, performance.rig.supply)
}

// A Player keeps the same rules, in blocks of any sizes and however far it has got.
pub fn a_player_keeps_the_rules(
  notes: [Note],
  rig: Rig,
  sample_rate: SampleRate,
  blocks: [Size],
  side: Side,
) -> Player {
  spec limits = rig.limits(side)

  claim is_rested(bursts_on(side, result.performance.sparks), limits.rest)
  claim every from: Int {
    time_on(bursts_on(side, result.performance.sparks), from, from + limits.window)
      <= limits.allowance
  }

  claim every spark in result.performance.sparks { spark.keeps_time(notes, rig) }
  claim every spark in result.performance.sparks { spark.clears_its_next_beat(notes, rig) }
  claim every spark in result.performance.sparks { spark.keeps_its_pin(notes) }
  claim are_paid_for(result.performance.sparks, rig.supply)
  claim sag_with_the_melody(result.performance.sparks, rig.supply)

  (player, _) = played(notes, rig, sample_rate, blocks)
  proof history_keeps_the_limits(player.performance, side)
  player
}

// A Player fires the very sparks that a Performance returns, so its melody is as independent of the
// accompaniment. It has fired just those that start in the frames that it has played.
pub fn a_player_gives_the_same_show(
  notes: [Note],
  rig: Rig,
  sample_rate: SampleRate,
  blocks: [Size],
) -> (Player, Performance) {
  claim result.1.next_start() is none and result.0.performance.sparks.is_prefix_of(result.1.sparks)
  claim every spark in result.0.performance.sparks {
    frame_at(spark.start, sample_rate) < blocks.sum()
  }

  claim if result.1.sparks.get(result.0.performance.sparks.size) is some(next) {
    frame_at(next.start, sample_rate) >= blocks.sum()
  }

  (player, _) = played(notes, rig, sample_rate, blocks)
  var whole = Performance(notes, rig)
  _ = every_show_ends_with_every_pulse_counted(edit whole)
  proof next_to_come(whole)
  prove identical(whole.sparks, player.performance.sparks + player.performance.to_come())
  (player, whole)
}

// What the blocks have counted, beside the altered sparks that have been fired, is no drop that
// isn't due, and every drop that has been due for the longest wait. In the end it's the final
// tally.
pub fn blocks_count_each_pulse_in_its_time(
  notes: [Note],
  rig: Rig,
  sample_rate: SampleRate,
  blocks: [Size],
  time: Time,
) -> (Player, Size, Performance) {
  spec counted = result.1
  spec whole = result.2
  spec fired = result.0.performance.sparks.count(spark => spark.is_altered())
  spec dropped = unfired_between(notes, whole.sparks, 0, time)
  spec wait = max(
    rig.left.max_nudge + rig.left.full_width + rig.left.rest,
    rig.right.max_nudge + rig.right.full_width + rig.right.rest,
  )

  claim whole.next_start() is none and identical(whole.sparks, Performance(notes, rig).show())
  claim if blocks.sum() <= frame_at(time, sample_rate) { counted <= fired + dropped }
  claim if frame_at(time - 1 + wait, sample_rate) < blocks.sum() { counted >= fired + dropped }
  claim if result.0.is_finished() { counted == whole.tally().altered() }

  (player, total) = played(notes, rig, sample_rate, blocks)
  var rest = copy player.performance
  _ = every_show_ends_with_every_pulse_counted(edit rest)
  proof next_to_come(rest)
  proof reports_in_time(player, rest, time)
  prove rest.score == notes and rest.rig.longest_wait() == wait
  prove if player.is_finished() { total == rest.tally().altered() }
  (player, total, rest)
}

// Each count of each part, added up over a piece's bars, is the final tally's.
pub fn the_bars_add_up_to_the_tally(piece: Piece, rig: Rig) -> (List<Bar>, Tally) {
  claim add_up_to(counts_in(result.0, :melody), result.1.melody)
  claim add_up_to(counts_in(result.0, :accompaniment), result.1.accompaniment)

  bars = piece.report(rig)
  notes = piece.notes()
  var performance = Performance(notes, rig)
  tally = every_show_ends_with_every_pulse_counted(edit performance)
  proof next_to_come(performance)
  prove identical(performance.sparks, Performance(notes, rig).show())
  prove pulses_in(notes) == pulses_in_part(notes, :melody) + pulses_in_part(notes, :accompaniment)
  if bars.size > 0 {
    proof have_one_total(counts_in(bars, :melody), tally.melody, performance.sparks, :melody)
    proof have_one_total(
      counts_in(bars, :accompaniment),
      tally.accompaniment,
      performance.sparks,
      :accompaniment,
    )
  }

  (bars, tally)
}

// Returns the player, and the sum of its blocks' counts of altered pulses.
fn played(notes: [Note], rig: Rig, sample_rate: SampleRate, blocks: [Size]) -> (Player, Size) {
  claim result.0.performance.score == notes and result.0.performance.rig == rig
  claim identical(result.0.performance.show(), Performance(notes, rig).show())
  claim result.0.sample_rate == sample_rate and result.0.frame == blocks.sum()
  claim result.0.is_up_to_date() and result.1 == result.0.reported()

  var player = Player(notes, rig, sample_rate), altered: Size = 0
  spec first = player.performance
  for at, size in blocks {
    invariant goes_on_from(player.performance, first) and player.frame == blocks[..at].sum()
    invariant player.is_up_to_date() and altered == player.reported()

    var left = List.filled(size, F32(0)), right = List.filled(size, F32(0))
    altered += player.play(edit left, edit right).altered
  }

  (player, altered)
}
