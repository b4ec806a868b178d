// What comes out of a performance.

import ./charge { Strength, full_strength }
import ./rig { Rig, Side, Width }
import ./score { Note, Part, ticks_per_micro }

// A pulse that was fired. Its times are in microseconds.
pub data Spark {
  tower: Side,
  note: Size,  // The note's position in the score.
  part: Part,

  // What the note asked for.
  due: Int,
  wanted_width: Width,

  // What it got.
  start: Int,
  width: Width,
  strength: Strength,  // In thousandths.
  length: F64,         // In meters.
}

pub fn Spark.is_nudged(self) -> Bool { @start != @due }
pub fn Spark.is_narrowed(self) -> Bool { @width != @wanted_width }
pub fn Spark.is_weakened(self) -> Bool { @strength != full_strength }
pub fn Spark.is_altered(self) -> Bool { @is_nudged() or @is_narrowed() or @is_weakened() }

// Whether the spark was due on a beat of its note, and was nudged no further from there than its
// tower and its note allow. The beats come from the score alone, so no nudge can have moved them.
pub spec fn Spark.keeps_time(self, score: [Note], rig: Rig) -> Bool {
  opaque

  note = score.get(@note) else return false
  nudge = @start - @due
  note.part == @part
    and note.has_beat_at(@due)
    and 0 <= nudge <= rig.limits(@tower).max_nudge
    and 2 * nudge * ticks_per_micro <= note.period()
}

// What became of one part's pulses. Each is either intact or altered. An altered one was dropped,
// or else was any or all of nudged, narrowed and weakened.
pub data Counts {
  intact: Size = 0,
  altered: Size = 0,
  nudged: Size = 0,
  narrowed: Size = 0,
  weakened: Size = 0,
  dropped: Size = 0,
}

internal fn Counts.add(edit self, spark: Spark) {
  @intact += Int(not spark.is_altered())
  @altered += Int(spark.is_altered())
  @nudged += Int(spark.is_nudged())
  @narrowed += Int(spark.is_narrowed())
  @weakened += Int(spark.is_weakened())
}

internal fn Counts.add_dropped(edit self, pulses: Size) {
  @altered += pulses
  @dropped += pulses
}

pub data Tally { melody: Counts = Counts {}, accompaniment: Counts = Counts {} }

// The pulses of both parts that were nudged, narrowed, weakened or dropped.
pub fn Tally.altered(self) -> Size { @melody.altered + @accompaniment.altered }

internal fn Tally.of(self, part: Part) -> edit Counts {
  if part is :melody { @melody } else { @accompaniment }
}
