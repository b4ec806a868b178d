// Turns a performance into stereo audio, with a channel for each tower.

import ./click { Click, SampleRate, phases }
import ./performance { Performance }
import ./rig { Rig }
import ./score { Note }
import ./spark { Spark }

// Clicks are mixed into a page of this many frames, with room after it for those that run over.
const page_size = 1024

// What happened during one call of `play`.
pub data Block {
  // Each tower's longest spark in meters, or 0 if it had none.
  longest_left: F64 = 0.0,
  longest_right: F64 = 0.0,

  // How much the performance's count of altered pulses has grown since the last block.
  altered: Size = 0,
}

pub type Player {
  pub readonly performance: Performance,
  pub readonly sample_rate: SampleRate,

  // How many frames have been played.
  pub readonly frame: Size = 0,

  click: Click,
  left_page: List<F32>,
  right_page: List<F32>,

  // The length of spark that makes the loudest click.
  longest_reach: F64,

  // The frame by which every click so far will have died away.
  silent_from: Size = 0,
  altered_reported: Size = 0,
}

// The notes can be in any order. This takes all of the memory that playing will need.
pub fn Player.new(notes: [Note], rig: Rig = Rig {}, sample_rate: SampleRate = 48_000) -> Player {
  click = Click(sample_rate)
  Player {
    performance: Performance(notes, rig),
    sample_rate,
    left_page: List.filled(page_size + click.size, F32(0)),
    right_page: List.filled(page_size + click.size, F32(0)),
    click,
    longest_reach: max(rig.left.reach, rig.right.reach),
  }
}

// Fills both channels with the next samples, from -1 to 1. After the last spark it plays silence.
pub fn Player.play(edit self, edit left: [F32], edit right: [F32]) -> Block {
  require left.size == right.size

  claim never allocates
  claim never frees

  var block = Block {}, done = 0
  while done < left.size {
    from = @frame % page_size
    count = min(left.size - done, page_size - from)
    @mix_until(@frame + count, edit block)
    copy_clipped(@left_page[from..from + count], edit left[done..done + count])
    copy_clipped(@right_page[from..from + count], edit right[done..done + count])
    done += count
    @frame += count
    if from + count == page_size {
      turn_page(edit @left_page)
      turn_page(edit @right_page)
    }
  }

  altered = @performance.tally().altered()
  block.altered = altered - @altered_reported
  @altered_reported = altered
  block
}

// Whether the last click has died away, and every altered pulse has been reported in a block.
pub fn Player.is_finished(self) -> Bool {
  claim never allocates

  @performance.next_start() is none
    and @frame >= @silent_from
    and @altered_reported == @performance.tally().altered()
}

// Mixes in the sparks that start before the frame `end`, which is at most the end of the page.
fn Player.mix_until(edit self, end: Size, edit block: Block) {
  while @performance.next_start() is some(start) {
    position = position_of(start, @sample_rate)
    frame = position / phases
    if frame >= end { return }

    spark = @performance.next() else panic("a spark was announced")
    edit page = if spark.tower is :left { @left_page } else { @right_page }
    loudness = F32(spark.length / @longest_reach)
    @click.add_to(edit page[frame % page_size..], position % phases, loudness)
    @silent_from = frame + @click.size
    block.record(spark)
  }
}

fn Block.record(edit self, spark: Spark) {
  edit longest = if spark.tower is :left { @longest_left } else { @longest_right }
  longest = max(longest, spark.length)
}

// Converts microseconds to 32nds of a frame. Whole seconds are taken apart, so as not to overflow.
fn position_of(micros: Size, sample_rate: SampleRate) -> Size {
  claim result == micros * sample_rate * 32 / 1_000_000

  per_second = sample_rate * phases
  micros / 1_000_000 * per_second + micros % 1_000_000 * per_second / 1_000_000
}

// Only a rig with almost no rest can pile up clicks until they clip.
simd fn copy_clipped(from: [F32], edit to: [F32]) {
  require from.size == to.size

  for at, sample in from { to[at] = sample.clamp(-1.0, 1.0) }
}

fn turn_page(edit page: [F32]) {
  overrun = page.size - page_size
  page.copy_items(page_size, 0, overrun)
  page[overrun..].fill(0.0)
}
