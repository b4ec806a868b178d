// Plays a score on both towers and their supply, a spark at a time.

import ./charge { Charge, full_strength }
import ./coil { Burst }
import ./division { are_in, divide }
import ./rig { Limits, Rig, Side }
import ./score { Note, Part }
import ./spark { Spark, Tally }
import ./tower { Tower }

pub type Performance {
  left: Tower,
  right: Tower,
  charge: Charge,

  // When the last spark started.
  now: Int = 0,

  // This has all but the pulses that the towers dropped, which they count for themselves.
  counted: Tally,

  // The positions of the notes that aren't played, because 16 of their part were already sounding.
  pub readonly left_out: List<Size>,

  // What the performance was made from, and every spark that `next` has returned.
  pub readonly score: ProofOnly<List<Note>>,
  pub readonly rig: ProofOnly<Rig>,
  pub readonly sparks: ProofOnly<List<Spark>>,
}
  claim @left.coil.limits == @rig.left and @right.coil.limits == @rig.right
  claim are_in(@left.notes, @score) and are_in(@right.notes, @score)
  claim every spark in @sparks { spark.keeps_time(@score, @rig) }

// The notes can be in any order. This takes all of the memory that the performance will need.
pub fn Performance.new(notes: [Note], rig: Rig = Rig {}) -> Performance {
  claim result.score == notes and result.rig == rig and result.sparks.size == 0
  claim every side: Side {
    result.limits(side) == rig.limits(side) and result.history(side).size == 0
  }

  division = divide(notes, rig)
  var counted = Tally {}
  for number in division.left_out {
    counted.of(notes[number].part).add_dropped(notes[number].pulse_count())
  }

  Performance {
    left: Tower(division.left, rig.left),
    right: Tower(division.right, rig.right),
    charge: Charge(rig.supply),
    counted,
    left_out: division.left_out,
    score: proof_only(notes),
    rig: proof_only(rig),
    sparks: proof_only([]),
  }
}

// When the next spark starts, in microseconds, or none if there are no more.
pub fn Performance.next_start(self) -> Int? { @tower(@next_side()).upcoming?.start }

// Fires the next spark. Of two that start together, the left tower's is first.
pub fn Performance.next(edit self) -> Spark? {
  claim never allocates
  claim @score == old @score and @rig == old @rig
  claim identical(@sparks, if result is some(spark) { old @sparks + [spark] } else { old @sparks })
  claim every side: Side { @limits(side) == (old self).limits(side) }
  claim every side: Side {
    @history(side)
      == if result is some(spark) and spark.tower == side {
        (old self).history(side) + [Burst { start: spark.start, width: spark.width }]
      } else {
        (old self).history(side)
      }
  }

  side = @next_side()
  pulse = try @tower(side).fire_next()
  @charge.wait(pulse.start - @now)
  @now = pulse.start
  strength = @charge.draw(pulse.part, pulse.width)
  spark = Spark {
    tower: side,
    note: pulse.request.note,
    part: pulse.part,
    due: pulse.request.due,
    wanted_width: pulse.request.width,
    start: pulse.start,
    width: pulse.width,
    strength,
    length: spark_length(@limits(side), pulse.width * strength),
  }

  @counted.of(pulse.part).add(spark)
  @sparks = proof_only(@sparks + [spark])
  spark
}

// Counts what has become of the pulses so far. A dropped pulse is counted as soon as that's
// decided, which can be before it's due.
pub fn Performance.tally(self) -> Tally {
  claim never allocates

  var tally = @counted
  for part in Part.all {
    tally.of(part).add_dropped(@left.dropped(part) + @right.dropped(part))
  }

  tally
}

pub fn Performance.limits(self, side: Side) -> Limits { @tower(side).coil.limits }

// Every pulse that a tower has fired.
pub spec fn Performance.history(self, side: Side) -> [Burst] { @tower(side).coil.history() }

fn Performance.tower(self, side: Side) -> edit Tower {
  if side is :left { @left } else { @right }
}

fn Performance.next_side(self) -> Side {
  right = @right.upcoming else return :left
  if @left.upcoming is some(left) and left.start <= right.start { :left } else { :right }
}

// A spark's length goes as the square root of its energy, as a real coil's roughly does.
fn spark_length(limits: Limits, energy: Size) -> F64 {
  limits.reach * (F64(energy) / F64(limits.full_width * full_strength)).sqrt()
}
