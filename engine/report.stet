// Plays a score through, and says how each bar fared.

import ./performance { Performance }
import ./rig { Rig }
import ./score { Micros, Note, Part, last_time }
import ./spark { Counts, Spark }
import ./timetable { Timetable }

// What became of the pulses that one part asked for in one bar.
pub data PartReport {
  counts: Counts = Counts {},

  // In meters, where a dropped pulse is 0. It's 0 if there were no pulses.
  average_length: F64 = 0.0,
}

pub data Bar {
  number: Size,  // From 1.
  start: Micros,
  melody: PartReport = PartReport {},
  accompaniment: PartReport = PartReport {},
}

// The sparks that one part fired for one bar, and the sum of their lengths.
data Fired { counts: Counts = Counts {}, length: F64 = 0.0 }

// `starts` are in order, and the first is 0. The last bar runs to the end of the score.
pub fn report_by_bar(notes: [Note], starts: [Micros], rig: Rig) -> List<Bar> {
  if starts.is_empty() { return [] }

  var performance = Performance(notes, rig)
  var melody = List.filled(starts.size, Fired {}), accompaniment = copy melody
  while performance.next() is some(spark) {
    edit fired = if spark.part is :melody { melody } else { accompaniment }
    fired[bar_at(starts, spark.due)].add(spark)
  }

  melody_asked = asked_by_bar(notes, :melody, starts)
  accompaniment_asked = asked_by_bar(notes, :accompaniment, starts)
  List.filled_by(starts.size, at => Bar {
    number: at + 1,
    start: starts[at],
    melody: melody[at].out_of(melody_asked[at]),
    accompaniment: accompaniment[at].out_of(accompaniment_asked[at]),
  })
}

// The position of the last bar that has started by this time.
fn bar_at(starts: [Micros], time: Int) -> Size {
  starts[1..].partition_point(start => start <= time)
}

// How many of a part's pulses are due in each bar, whatever becomes of them.
fn asked_by_bar(notes: [Note], part: Part, starts: [Micros]) -> List<Size> {
  var timetable = Timetable(notes.filter(note => note.part == part))
  var asked = List<Size>(), earlier = 0
  for at in 0..starts.size {
    so_far = timetable.move_to(if at + 1 < starts.size { starts[at + 1] } else { last_time })
    asked.push(so_far - earlier)
    earlier = so_far
  }

  asked
}

fn Fired.add(edit self, spark: Spark) {
  @counts.add(spark)
  @length += spark.length
}

// The towers don't say when a dropped pulse was due. But each one that wasn't fired was dropped.
fn Fired.out_of(self, asked: Size) -> PartReport {
  var counts = @counts
  counts.add_dropped(asked - counts.intact - counts.altered)
  PartReport { counts, average_length: if asked == 0 { 0.0 } else { @length / F64(asked) } }
}
