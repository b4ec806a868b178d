// Plays a score on both towers and their supply, a spark at a time.

part proofs/performance

import ./charge { Charge, Strength, full_strength, strength_from }
import ./coil {
  Burst, is_rested, is_within_allowance, last_start, time_on, time_on_is_within_allowance,
}
import ./division { divide, divide_melody, lists_add_up }
import ./melody { Melody }
import ./numbering { Numbered, are_in, keep_their_pins, numbered_part, unnumbered }
import ./pulse { Pulse }
import ./rig { Limits, Rig, Side, Supply }
import ./score { Note, Time, last_time, max_pulses, pulses_before, pulses_in, pulses_in_part }
import ./spark {
  Spark, Tally, are_paid_for, bursts_on, charge_for, melody_reserve, sag_with_the_melody,
  take_their_turns, unfired_between,
}
import ./tower { Tower }
import ./train { Turn }

pub type Performance {
  left: Tower,
  right: Tower,
  charge: Charge,

  // When the last spark started.
  now: Int = 0,

  // This has all but the pulses that the towers dropped, which they count for themselves.
  counted: Tally,

  // The positions of the notes that aren't played, because there was no voice for them.
  pub readonly left_out: List<Size>,

  // What the performance was made from, and every spark that `next` has returned.
  pub readonly score: ProofOnly<List<Note>>,
  pub readonly rig: ProofOnly<Rig>,
  pub readonly sparks: ProofOnly<List<Spark>>,
}
  claim @left.coil.limits == @rig.left and @right.coil.limits == @rig.right
  claim are_in(@left.notes, @score) and are_in(@right.notes, @score)
  claim keep_their_pins(@left.notes, :left) and keep_their_pins(@right.notes, :right)
  claim every spark in @sparks { spark.keeps_time(@score, @rig) }
  claim every spark in @sparks { spark.clears_its_next_beat(@score, @rig) }
  claim every spark in @sparks { spark.keeps_its_pin(@score) }
  claim take_their_turns(@sparks) and have_had_their_turns(@sparks, @left, @right)
  claim @left.is_scheduled()
    and @right.is_scheduled()
    and @now >= 0
    and @charge.supply == @rig.supply
  claim if @left.upcoming is some(pulse) { @now <= pulse.start }
  claim if @right.upcoming is some(pulse) { @now <= pulse.start }
  claim are_paid_for(@sparks, @rig.supply)
    and is_left_over(@charge.total(), @sparks, @now, @rig.supply)
  claim sag_with_the_melody(@sparks, @rig.supply)
  claim @charge.melody == melody_reserve(@sparks, @now, @rig.supply)
    and (@sparks.last()?.start else 0) == @now
  claim @left.coil.history() == bursts_on(:left, @sparks)
    and @right.coil.history() == bursts_on(:right, @sparks)
  claim @counted.describes(@sparks)
  claim @counted.total() + @all_dropped() + @pending() == pulses_in(@score) <= max_pulses
  claim @counted.accompaniment.total()
      + @left.unfired_accompaniment()
      + @right.unfired_accompaniment()
    == pulses_in_part(@score, :accompaniment)

  // No stretch of time has more pulses, fired or pending, than the score asks for in it.
  claim every from: Time {
    every to in from..=last_time { @dropped_between(from, to) >= 0 }
  }

// The sparks that `next` will return, from now until the end.
pub spec fn Performance.to_come(self) -> [Spark] {
  opaque

  decreases @pending()

  (fired, later) = @stepped() else return []
  spark = fired else return []
  [spark] + later.to_come()
}

// `next`, on a copy. It's only here for proofs, which can't call a method that edits.
fn Performance.stepped(take self) -> (Spark?, Performance)? {
  claim if result is some((spark, _)) { spark?.start == (old self).next_start() }
  claim if result is some((spark, later)) and spark is not none {
    later.pending() < (old self).pending()
  }

  spark = @next()
  (spark, self)
}

// Every spark in the show, whether or not it has been fired yet.
pub spec fn Performance.show(self) -> [Spark] { @sparks + @to_come() }

// The melody's sparks in the whole show: those that have been fired, and then those that will be.
pub spec fn Performance.melody(self) -> [Spark] {
  @sparks.filter(spark => spark.part is :melody) + @melody_to_come()
}

pub spec fn Performance.melody_to_come(self) -> [Spark] {
  powered(@left.to_come(), @right.to_come(), @charge.melody, @now, @rig)
}

// How many pulses have yet to be fired or dropped.
pub spec fn Performance.pending(self) -> Int {
  claim result >= 0

  @left.pending() + @right.pending()
}

spec fn Performance.all_dropped(self) -> Int { @left.all_dropped() + @right.all_dropped() }

// How many pulses have been altered so far.
pub spec fn Performance.altered(self) -> Int {
  claim 0 <= result <= max_pulses

  @counted.melody.altered + @counted.accompaniment.altered + @all_dropped()
}

// The same, leaving out the drops that aren't due before a time.
pub spec fn Performance.altered_before(self, time: Time) -> Int {
  @sparks.count(spark => spark.is_altered()) + @dropped_before(time)
}

pub spec fn Performance.dropped_before(self, time: Time) -> Int {
  opaque

  claim if time == 0 { result == 0 }

  @dropped_between(0, time)
}

// How many of the pulses that are due in a stretch of time have been dropped so far.
spec fn Performance.dropped_between(self, from: Time, to: Time) -> Int {
  unfired_between(@score, @sparks, from, to)
    - @left.pending_between(from, to)
    - @right.pending_between(from, to)
}

// Whether a performance is another one, at the same point or further on.
pub spec fn goes_on_from(now: Performance, then: Performance) -> Bool {
  now.score == then.score
    and now.rig == then.rig
    and now.altered() >= then.altered()
    and then.sparks.is_prefix_of(now.sparks)
    and (every time: Time { now.dropped_before(time) >= then.dropped_before(time) })
    and identical(now.show(), then.show())
    and identical(now.melody(), then.melody())
}

// The notes can be in any order. This takes all of the memory that the performance will need.
pub fn Performance.new(notes: [Note], rig: Rig = Rig {}) -> Performance {
  // Nothing but the melody's notes and the rig goes into the melody's sparks.
  spec alone = divide_melody(numbered_part(notes, :melody), rig)
  claim identical(
    result.melody(),
    powered(
      Melody(alone.left, rig.left).plan(),
      Melody(alone.right, rig.right).plan(),
      rig.supply.reserve * 1000,
      0,
      rig,
    ),
  )
  claim result.score == notes and result.rig == rig and result.sparks.size == 0
  claim pulses_in(notes) <= max_pulses
  claim every side: Side {
    result.limits(side) == rig.limits(side) and result.history(side).size == 0
  }

  // As a `require`, this would warn each caller that it takes a pass over the notes.
  if notes.sum(note => note.pulse_count()) > max_pulses {
    panic("a score asks for at most 2^56 pulses")
  }

  division = divide(notes, rig)
  proof lists_add_up(division)
  prove every from: Time {
    every to in from..=last_time {
      pulses_before(unnumbered(division.left_out), from)
        <= pulses_before(unnumbered(division.left_out), to)
    }
  } by {
    only_add_up(division.left_out, from, to)
  }

  var counted = Tally {}
  for at, each in division.left_out {
    invariant counted.describes([])
      and counted.total() == pulses_in(unnumbered(division.left_out[..at]))
    invariant counted.accompaniment.total()
      == pulses_in_part(unnumbered(division.left_out[..at]), :accompaniment)

    counted.of(each.note.part).add_dropped(each.note.pulse_count())
  }

  Performance {
    left: Tower(division.left, rig.left),
    right: Tower(division.right, rig.right),
    charge: Charge(rig.supply),
    counted,
    left_out: division.left_out.map(each => each.number),
    score: proof_only(notes),
    rig: proof_only(rig),
    sparks: proof_only([]),
  }
}

// When the next spark starts, in microseconds, or none if there are no more.
pub fn Performance.next_start(self) -> Int? {
  claim never panics
  claim if result is some(start) { 0 <= start <= last_start } else { @pending() == 0 }
  claim result is not none or @melody_to_come().size == 0

  @tower(@next_side()).upcoming?.start
}

// Fires the next spark. Of two that start together, the left tower's is first.
pub fn Performance.next(edit self) -> Spark? {
  claim never allocates
  claim never panics
  claim terminates
  claim result?.start == (old self).next_start() and @altered() >= (old self).altered()
  claim if result is some(spark) {
    @pending() < (old self).pending() and spark.start <= (@next_start() else spark.start)
  }

  claim every time: Time { @dropped_before(time) >= (old self).dropped_before(time) }
  claim identical(@melody(), (old self).melody())
  claim @score == old @score and @rig == old @rig
  claim identical(@sparks, if result is some(spark) { old @sparks + [spark] } else { old @sparks })
  claim every side: Side { @limits(side) == (old self).limits(side) }
  claim every side: Side {
    @history(side)
      == if result is some(spark) and spark.tower == side {
        (old self).history(side) + [Burst { start: spark.start, width: spark.width }]
      } else {
        (old self).history(side)
      }
  }

  side = @next_side()
  edit tower = if side is :left { @left } else { @right }
  pulse = try tower.fire_next()
  @charge.wait(pulse.start - @now)
  @now = pulse.start
  strength = @charge.draw(pulse.part, pulse.width)
  spark = spark_of(pulse, strength, side, tower.coil.limits)
  proof follows_the_score(spark, pulse, old self, @left, @right)
  proof follows_the_supply(spark, old self, @charge)
  proof keeps_the_melody(pulse, side, old self, @left.to_come(), @right.to_come())
  @counted.add(spark, @sparks)
  @sparks = proof_only(@sparks + [spark])
  spark
}

// Counts what has become of the pulses so far. A dropped pulse is counted as soon as that's
// decided, which can be long before it's due. A Player's blocks wait until it is.
pub fn Performance.tally(self) -> Tally {
  claim never allocates
  claim never panics
  claim terminates
  claim result.describes(@sparks)
    and result.melody.altered + result.accompaniment.altered == @altered()
  claim result.total() + @pending() == pulses_in(@score)
  claim if @pending() == 0 {
    result.accompaniment.total() == pulses_in_part(@score, :accompaniment)
  }

  var tally = @counted
  tally.melody.add_dropped(@left.dropped(:melody) + @right.dropped(:melody))
  tally.accompaniment.add_dropped(@left.dropped(:accompaniment) + @right.dropped(:accompaniment))
  tally
}

// How many pulses are due before `now`, and have yet to be fired or dropped.
internal fn Performance.backlog(self, now: Time) -> Size {
  claim never panics
  claim terminates
  claim result == unfired_between(@score, @sparks, 0, now) - @dropped_before(now)
  claim if now == last_time { result == @pending() }
  claim if @next_start() is not some(start) or now + @rig.longest_wait() <= start + 1 {
    result == 0
  }

  @left.backlog(now) + @right.backlog(now)
}

pub fn Performance.limits(self, side: Side) -> Limits { @tower(side).coil.limits }

// Every pulse that a tower has fired.
pub spec fn Performance.history(self, side: Side) -> [Burst] { @tower(side).coil.history() }

fn Performance.tower(self, side: Side) -> read Tower {
  if side is :left { @left } else { @right }
}

fn Performance.next_side(self) -> Side {
  right = @right.upcoming else return :left
  if @left.upcoming is some(left) and left.start <= right.start { :left } else { :right }
}

fn spark_of(pulse: Pulse, strength: Strength, tower: Side, limits: Limits) -> Spark {
  Spark {
    tower,
    note: pulse.request.note,
    part: pulse.part,
    due: pulse.request.due,
    wanted_width: pulse.request.width,
    start: pulse.start,
    width: pulse.width,
    strength,
    length: spark_length(limits, pulse.width * strength),
  }
}

// A spark's length goes as the square root of its energy, as a real coil's roughly does.
fn spark_length(limits: Limits, energy: Size) -> F64 {
  limits.reach * (F64(energy) / F64(limits.full_width * full_strength)).sqrt()
}
