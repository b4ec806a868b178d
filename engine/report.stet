// Plays a score through, and says how each bar fared.

part proofs/report

import ./performance { Performance, next_to_come }
import ./rig { Rig }
import ./score {
  Micros, Note, Part, last_time, max_pulses, pulses_before, pulses_in, pulses_in_part,
}
import ./spark { Counts, Spark }
import ./timetable { Timetable }

// What became of the pulses that one part asked for in one bar.
pub data PartReport {
  counts: Counts = Counts {},

  // In meters, where a dropped pulse is 0. It's 0 if there were no pulses.
  average_length: F64 = 0.0,
}

pub data Bar {
  number: Size,  // From 1.
  start: Micros,
  melody: PartReport = PartReport {},
  accompaniment: PartReport = PartReport {},
}

pub spec fn counts_in(bars: [Bar], part: Part) -> [Counts] {
  bars.map(bar => if part is :melody { bar.melody.counts } else { bar.accompaniment.counts })
}

pub spec fn add_up_to(bars: [Counts], total: Counts) -> Bool {
  bars.sum(bar => bar.intact) == total.intact
    and bars.sum(bar => bar.altered) == total.altered
    and bars.sum(bar => bar.nudged) == total.nudged
    and bars.sum(bar => bar.narrowed) == total.narrowed
    and bars.sum(bar => bar.weakened) == total.weakened
    and bars.sum(bar => bar.dropped) == total.dropped
}

// Whether these add up to the counts of a part's sparks, and of some number of dropped pulses.
pub spec fn describe(bars: [Counts], sparks: [Spark], part: Part) -> Bool {
  opaque

  bars.sum(bar => bar.nudged)
      == sparks.count(spark => spark.part == part and spark.start != spark.due)
    and bars.sum(bar => bar.narrowed)
      == sparks.count(spark => spark.part == part and spark.width != spark.wanted_width)
    and bars.sum(bar => bar.weakened)
      == sparks.count(spark => spark.part == part and spark.strength != 1000)
    and bars.sum(bar => bar.intact) == sparks.count(spark => {
      spark.part == part
        and spark.start == spark.due
        and spark.width == spark.wanted_width
        and spark.strength == 1000
    })
    and bars.sum(bar => bar.intact) + bars.sum(bar => bar.altered)
      == sparks.count(spark => spark.part == part) + bars.sum(bar => bar.dropped)
}

// The first bar starts at 0, and the last runs to the end of the score.
pub fn report_by_bar(notes: [Note], starts: [Micros], rig: Rig) -> List<Bar> {
  require starts.is_sorted()

  claim result.size == starts.size
  claim if starts.size > 0 {
    every part: Part {
      describe(counts_in(result, part), Performance(notes, rig).show(), part)
        and counts_in(result, part).sum(counts => counts.total()) == pulses_in_part(notes, part)
    }
  }

  if starts.is_empty() { return [] }

  var performance = Performance(notes, rig)
  var melody = Ledger(starts.size), accompaniment = Ledger(starts.size)
  spec first = performance
  while performance.next_start() is not none {
    invariant identical(performance.show(), first.show())
    invariant melody.counts.size == starts.size and accompaniment.counts.size == starts.size
    invariant describe(melody.counts, performance.sparks, :melody)
    invariant describe(accompaniment.counts, performance.sparks, :accompaniment)

    spec before = performance
    spark = performance.next() else panic("a spark was announced")
    prove identical(before.to_come(), [spark] + performance.to_come())
    bar = bar_at(starts, spark.due)
    if spark.part is :melody {
      melody.add(spark, bar, proof_only(before.sparks))
      proof leave_out_the_other_part(accompaniment.counts, before.sparks, spark, :accompaniment)
    } else {
      accompaniment.add(spark, bar, proof_only(before.sparks))
      proof leave_out_the_other_part(melody.counts, before.sparks, spark, :melody)
    }
  }

  proof next_to_come(performance)
  prove identical(performance.sparks, first.show())
  melody.add_drops(notes, :melody, starts, performance.sparks)
  accompaniment.add_drops(notes, :accompaniment, starts, performance.sparks)
  bars = List.filled_by(starts.size, at => Bar {
    number: at + 1,
    start: starts[at],
    melody: melody.report(at),
    accompaniment: accompaniment.report(at),
  })

  prove counts_in(bars, :melody) == melody.counts
    and counts_in(bars, :accompaniment) == accompaniment.counts
  bars
}

// The position of the last bar that has started by this time.
fn bar_at(starts: [Micros], time: Int) -> Size {
  starts[1..].partition_point(start => start <= time)
}

// One part's counts in each bar, and the sum of its sparks' lengths there.
data Ledger { counts: List<Counts>, lengths: List<F64> }

fn Ledger.new(bar_count: Size) -> Ledger {
  claim result.counts.size == bar_count and every part: Part { describe(result.counts, [], part) }

  Ledger { counts: List.filled(bar_count, Counts {}), lengths: List.filled(bar_count, 0.0) }
}

// Counts a spark that follows these.
fn Ledger.add(edit self, spark: Spark, bar: Size, earlier: ProofOnly<List<Spark>>) {
  proved require describe(@counts, earlier, spark.part)

  claim @counts.size == old @counts.size and describe(@counts, earlier + [spark], spark.part)

  @counts[bar].add(spark)
  @lengths[bar] += spark.length
}

// The towers don't say when a dropped pulse was due. But each one that wasn't fired was dropped.
fn Ledger.add_drops(
  edit self,
  notes: [Note],
  part: Part,
  starts: [Micros],
  fired: ProofOnly<List<Spark>>,
) {
  proved require describe(@counts, fired, part)
  proved require starts.is_sorted() and @counts.size == starts.size > 0
  proved require pulses_in(notes) <= max_pulses

  claim @counts.size == starts.size
  claim @counts.sum(counts => counts.total()) == pulses_in_part(notes, part)
  claim describe(@counts, fired, part)

  own = notes.filter(note => note.part == part)
  prove pulses_in(own) == pulses_in_part(notes, part) <= pulses_in(notes)
  var timetable = Timetable(own), earlier = 0
  for bar in 0..starts.size {
    invariant @counts.size == starts.size and timetable.score == own
    invariant timetable.now
      == if bar == 0 { 0 } else if bar < starts.size { starts[bar] } else { last_time }
    invariant earlier
      == pulses_before(own, timetable.now)
      == @counts[..bar].sum(counts => counts.total())
    invariant describe(@counts, fired, part)

    so_far = timetable.move_to(if bar + 1 < starts.size { starts[bar + 1] } else { last_time })
    edit counts = @counts[bar]
    counts.add_dropped(so_far - earlier - counts.intact - counts.altered)
    earlier = so_far
  }

  prove every note in own { note.pulses_before(last_time) == note.pulse_count() }
}

fn Ledger.report(self, bar: Size) -> PartReport {
  counts = @counts[bar]
  pulses = counts.intact + counts.altered
  PartReport { counts, average_length: if pulses == 0 { 0.0 } else { @lengths[bar] / F64(pulses) } }
}
