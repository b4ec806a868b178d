// Turns a performance into stereo audio, with a channel for each tower.

part proofs/player

import ./click { Click, SampleRate, phases }
import ./performance {
  Performance, altered_grows, are_due_before, are_intact_or_altered, goes_on_from,
}
import ./rig { Rig }
import ./score { Note, Time, last_time }
import ./spark { Spark, unfired_between }
import ./timetable { Timetable }

// Clicks are mixed into a page of this many frames, with room after it for those that run over.
const page_size = 1024

// What happened during one call of `play`.
pub data Block {
  // Each tower's longest spark in meters, or 0 if it had none.
  longest_left: F64 = 0.0,
  longest_right: F64 = 0.0,

  // The altered pulses that started in this block, and the dropped ones that were due in it. A drop
  // that wasn't decided by the end of its block is counted in a later one.
  altered: Size = 0,
}

pub type Player {
  pub readonly performance: Performance,
  pub readonly sample_rate: SampleRate,

  // How many frames have been played.
  pub readonly frame: Size = 0,

  timetable: Timetable,
  click: Click,
  left_page: List<F32>,
  right_page: List<F32>,

  // The length of spark that makes the loudest click.
  longest_reach: F64,

  // The frame by which every click so far will have died away.
  silent_from: Size = 0,
  altered_reported: Size = 0,
}
  claim @left_page.size == page_size + @click.size and @right_page.size == @left_page.size
  claim @altered_reported <= @performance.altered_before(@timetable.now)
  claim @timetable.score == @performance.score and @timetable.now <= time_of(@frame, @sample_rate)

  // A spark is fired in the block that holds its time, and neither before nor after.
  claim every spark in @performance.sparks { frame_at(spark.start, @sample_rate) < @frame }
  claim if @performance.next_start() is some(start) { @frame <= frame_at(start, @sample_rate) }

pub spec fn frame_at(micros: Int, sample_rate: Int) -> Int { micros * sample_rate / 1_000_000 }

// What the blocks' counts have added up to.
pub spec fn Player.reported(self) -> Int { @altered_reported }

// Whether that's every altered spark, and every drop that's both decided and due.
pub spec fn Player.is_up_to_date(self) -> Bool {
  @altered_reported == @performance.altered_before(time_of(@frame, @sample_rate))
}

// The notes can be in any order. This takes all of the memory that playing will need.
pub fn Player.new(notes: [Note], rig: Rig = Rig {}, sample_rate: SampleRate = 48_000) -> Player {
  claim identical(result.performance, Performance(notes, rig))
  claim result.sample_rate == sample_rate and result.frame == 0
  claim result.reported() == 0 and result.is_up_to_date()

  click = Click(sample_rate)
  Player {
    performance: Performance(notes, rig),
    sample_rate,
    timetable: Timetable(notes),
    left_page: List.filled(page_size + click.size, F32(0)),
    right_page: List.filled(page_size + click.size, F32(0)),
    click,
    longest_reach: max(rig.left.reach, rig.right.reach),
  }
}

// Fills both channels with the next samples, from -1 to 1. After the last spark it plays silence.
pub fn Player.play(edit self, edit left: [F32], edit right: [F32]) -> Block {
  require left.size == right.size, @frame + left.size <= 1 << 56

  claim never allocates
  claim never frees
  claim never panics
  claim terminates
  claim @frame == old @frame + left.size and @sample_rate == old @sample_rate
  claim goes_on_from(@performance, old @performance)

  // Each altered pulse is reported in just one block.
  claim old @altered_reported + result.altered == @altered_reported <= @performance.altered()
  claim @is_up_to_date()

  var block = Block {}, done = 0
  while done < left.size {
    invariant 0 <= done <= left.size
      and @frame == old @frame + done
      and @sample_rate == old @sample_rate
    decreases left.size - done

    from = @frame % page_size
    count = min(left.size - done, page_size - from)
    @mix_until(@frame + count, edit block)
    copy_clipped(@left_page[from..from + count], edit left[done..done + count])
    copy_clipped(@right_page[from..from + count], edit right[done..done + count])
    done += count
    if from + count == page_size {
      turn_page(edit @left_page)
      turn_page(edit @right_page)
    }
  }

  // The tally has drops that aren't due yet. But each pulse that is due has been fired intact, or
  // is still waiting, or else was altered.
  now = time_of(@frame, @sample_rate)
  tally = @performance.tally()
  intact = tally.melody.intact + tally.accompaniment.intact
  proof are_intact_or_altered(tally, @performance.sparks)
  proof are_due_before(@performance.sparks, now, @performance.score, @performance.rig)
  proof altered_grows(@performance, @timetable.now, now)
  altered = @timetable.move_to(now) - intact - @performance.backlog(now)
  block.altered = altered - @altered_reported
  @altered_reported = altered
  block
}

// Whether the last click has died away, and every altered pulse has been reported in a block.
pub fn Player.is_finished(self) -> Bool {
  claim never allocates
  claim never panics
  claim if result {
    @performance.pending() == 0 and @altered_reported == @performance.altered()
  }

  @performance.next_start() is none
    and @frame >= @silent_from
    and @altered_reported == @performance.tally().altered()
}

// Moves on to the frame `end`, at most the end of the page, and mixes in the sparks on the way.
fn Player.mix_until(edit self, end: Size, edit block: Block) {
  proved require @frame <= end <= (@frame / page_size + 1) * page_size

  claim never panics
  claim terminates
  claim @frame == end
    and @sample_rate == old @sample_rate
    and @altered_reported == old @altered_reported
  claim identical(@timetable, old @timetable)
  claim goes_on_from(@performance, old @performance)

  while @performance.next_start() is some(start) {
    decreases @performance.pending()

    position = position_of(start, @sample_rate)
    frame = position / phases
    if frame >= end { break }

    spec before = @performance
    spark = @performance.next() else panic("a spark was announced")
    prove identical(before.to_come(), [spark] + @performance.to_come())
    edit page = if spark.tower is :left { @left_page } else { @right_page }
    loudness = F32(spark.length / @longest_reach)
    @click.add_to(edit page[frame % page_size..], position % phases, loudness)
    @silent_from = frame + @click.size
    block.record(spark)
  }

  @frame = end
}

fn Block.record(edit self, spark: Spark) {
  edit longest = if spark.tower is :left { @longest_left } else { @longest_right }
  longest = max(longest, spark.length)
}

// Converts microseconds to 32nds of a frame. Whole seconds are taken apart, so as not to overflow.
fn position_of(micros: Size, sample_rate: SampleRate) -> Size {
  claim result == micros * sample_rate * 32 / 1_000_000

  per_second = sample_rate * phases
  micros / 1_000_000 * per_second + micros % 1_000_000 * per_second / 1_000_000
}

// The first microsecond that isn't in an earlier frame, or the time by which every pulse is due.
fn time_of(frame: Size, sample_rate: SampleRate) -> Time {
  claim never panics
  claim result == min((frame * 1_000_000 + sample_rate - 1) / sample_rate, last_time)

  rest = (frame % sample_rate * 1_000_000).ceil_div(sample_rate)
  min(frame / sample_rate * 1_000_000 + rest, last_time)
}

// Only a rig with almost no rest can pile up clicks until they clip.
simd fn copy_clipped(from: [F32], edit to: [F32]) {
  require from.size == to.size

  for at, sample in from { to[at] = sample.clamp(-1.0, 1.0) }
}

fn turn_page(edit page: [F32]) {
  overrun = page.size - page_size
  page.copy_items(page_size, 0, overrun)
  page[overrun..].fill(0.0)
}
