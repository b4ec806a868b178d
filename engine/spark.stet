// What comes out of a performance.

import ./charge { Strength, full_strength, strength_from }
import ./coil { Burst }
import ./rig { Rig, Side, Supply, Width }
import ./score { Note, Part, Time, max_pulses, pulses_before, ticks_per_micro }

// A pulse that was fired. Its times are in microseconds.
pub data Spark {
  tower: Side,
  note: Size,  // The note's position in the score.
  part: Part,

  // What the note asked for.
  due: Int,
  wanted_width: Width,

  // What it got.
  start: Int,
  width: Width,
  strength: Strength,  // In thousandths.
  length: F64,         // In meters.
}

pub fn Spark.is_nudged(self) -> Bool { @start != @due }
pub fn Spark.is_narrowed(self) -> Bool { @width != @wanted_width }
pub fn Spark.is_weakened(self) -> Bool { @strength != full_strength }
pub fn Spark.is_altered(self) -> Bool { @is_nudged() or @is_narrowed() or @is_weakened() }

// Whether the spark was due on a beat of its note, and was nudged no further from there than its
// tower and its note allow. The beats come from the score alone, so no nudge can have moved them.
pub spec fn Spark.keeps_time(self, score: [Note], rig: Rig) -> Bool {
  opaque

  note = score.get(@note) else return false
  nudge = @start - @due
  note.part == @part
    and note.has_beat_at(@due)
    and 0 <= nudge <= rig.limits(@tower).max_nudge
    and 2 * nudge * ticks_per_micro <= note.period()
}

// Whether the spark wasn't nudged, or else it and its rest are over by the time that any later
// pulse of its note is due.
pub spec fn Spark.clears_its_next_beat(self, score: [Note], rig: Rig) -> Bool {
  opaque

  note = score.get(@note) else return false
  @start == @due or every time: Int {
    if @due < time and note.has_beat_at(time) { @start + @width + rig.limits(@tower).rest <= time }
  }
}

// Whether the spark's note is free, or is pinned to the spark's tower.
pub spec fn Spark.keeps_its_pin(self, score: [Note]) -> Bool {
  opaque

  note = score.get(@note) else return false
  note.pin is none or note.pin == @tower
}

// Whether each part's sparks on a tower are in the order that they were due, and those that were
// due in the same microsecond are in their notes' order in the score.
pub spec fn take_their_turns(sparks: [Spark]) -> Bool {
  opaque

  every at, later in sparks {
    every earlier in sparks[..at] {
      if earlier.tower == later.tower and earlier.part == later.part {
        earlier.due < later.due or (earlier.due == later.due and earlier.note <= later.note)
      }
    }
  }
}

// When each of one tower's sparks had it switched on.
pub spec fn bursts_on(side: Side, sparks: [Spark]) -> [Burst] {
  sparks
    .filter(spark => spark.tower == side)
    .map(spark => Burst { start: spark.start, width: spark.width })
}

// Whether each run of sparks took no more than a full supply holds, and gained meanwhile.
pub spec fn are_paid_for(sparks: [Spark], supply: Supply) -> Bool {
  opaque

  every last in 0..sparks.size {
    every first in 0..=last {
      charge_for(sparks[first..last + 1])
        <= 2 * supply.reserve * 1000 + (sparks[last].start - sparks[first].start) * supply.recharge
    }
  }
}

pub spec fn charge_for(sparks: [Spark]) -> Int { sparks.sum(spark => spark.width * spark.strength) }

// Whether each melody spark has the strength that the melody's reserve gave it, and no
// accompaniment is stronger than a melody pulse of its width would have been in its place.
pub spec fn sag_with_the_melody(sparks: [Spark], supply: Supply) -> Bool {
  opaque

  every at, spark in sparks {
    spec stored = melody_reserve(sparks[..at], spark.start, supply)
    spec as_melody = strength_from(stored, spark.width, supply)
    if spark.part is :melody { spark.strength == as_melody } else { spark.strength <= as_melody }
  }
}

// What the melody's reserve holds at the time `now`, after these sparks.
pub spec fn melody_reserve(sparks: [Spark], now: Int, supply: Supply) -> Size {
  full = supply.reserve * 1000
  last = sparks.last() else return full
  before = melody_reserve(sparks[..sparks.size - 1], last.start, supply)
  taken = if last.part is :melody { last.width * last.strength } else { 0 }
  max(0, min(before - taken + (now - last.start) * supply.recharge, full))
}

// How many more pulses the score asks for in a stretch of time than these sparks were due in it.
pub spec fn unfired_between(score: [Note], sparks: [Spark], from: Time, to: Time) -> Int {
  opaque

  pulses_before(score, to)
    - pulses_before(score, from)
    - sparks.count(spark => from <= spark.due < to)
}

// What became of one part's pulses. Each is either intact or altered. An altered one was dropped,
// or else was any or all of nudged, narrowed and weakened.
pub data Counts {
  intact: Size = 0,
  altered: Size = 0,
  nudged: Size = 0,
  narrowed: Size = 0,
  weakened: Size = 0,
  dropped: Size = 0,
}

// How many pulses have been fired or dropped.
pub spec fn Counts.total(self) -> Int { @intact + @altered }

// Whether these are the counts of a part's sparks, and of some number of dropped pulses.
pub spec fn Counts.describe(self, sparks: [Spark], part: Part) -> Bool {
  claim if result {
    max(@nudged, max(@narrowed, @weakened)) + @dropped <= @altered
  }

  @nudged == sparks.count(spark => spark.part == part and spark.start != spark.due)
    and @narrowed == sparks.count(spark => spark.part == part and spark.width != spark.wanted_width)
    and @weakened == sparks.count(spark => spark.part == part and spark.strength != 1000)
    and @intact == sparks.count(spark => {
      spark.part == part
        and spark.start == spark.due
        and spark.width == spark.wanted_width
        and spark.strength == 1000
    })
    and @intact + @altered == sparks.count(spark => spark.part == part) + @dropped
}

internal fn Counts.add(edit self, spark: Spark) {
  @intact += Int(not spark.is_altered())
  @altered += Int(spark.is_altered())
  @nudged += Int(spark.is_nudged())
  @narrowed += Int(spark.is_narrowed())
  @weakened += Int(spark.is_weakened())
}

internal fn Counts.add_dropped(edit self, pulses: Size) {
  @altered += pulses
  @dropped += pulses
}

pub data Tally { melody: Counts = Counts {}, accompaniment: Counts = Counts {} }

pub spec fn Tally.describes(self, sparks: [Spark]) -> Bool {
  opaque

  @melody.describe(sparks, :melody) and @accompaniment.describe(sparks, :accompaniment)
}

// How many pulses have been fired or dropped.
pub spec fn Tally.total(self) -> Int {
  @melody.intact + @melody.altered + @accompaniment.intact + @accompaniment.altered
}

// The pulses of both parts that were nudged, narrowed, weakened or dropped.
pub fn Tally.altered(self) -> Size { @melody.altered + @accompaniment.altered }

internal fn Tally.of(self, part: Part) -> edit Counts {
  if part is :melody { @melody } else { @accompaniment }
}

// Counts a spark that follows these.
internal fn Tally.add(edit self, spark: Spark, earlier: ProofOnly<List<Spark>>) {
  proved require @describes(earlier) and @total() < max_pulses

  claim never panics
  claim @describes(earlier + [spark]) and @total() == (old self).total() + 1
  claim @accompaniment.total() == (old @accompaniment).total() + Int(spark.part is :accompaniment)
  claim @melody.altered + @accompaniment.altered >= old @melody.altered + old @accompaniment.altered

  @of(spark.part).add(spark)
}
