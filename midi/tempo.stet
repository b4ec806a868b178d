// Turns places in a piece into microseconds. Time is added up exactly, and only rounded at the end,
// so that it can't drift however often the tempo changes.

part proofs/tempo

import ../engine/score { Micros }
import ./refusal { Refusal }
import ./sequence { TempoChange, Tick, TicksPerQuarter, day }

const first_tempo = 500_000

// A bar of 64th notes can start between two ticks, so places are counted in sixteenths of one.
pub const steps_per_tick = 16
pub type Step = Int where 0 <= it <= day * 32_767 * steps_per_tick

pub fn step_of(tick: Tick) -> Step { tick * steps_per_tick }

// The exact time of a step, in microseconds, multiplied by the steps in a quarter note. Each step
// before it takes the tempo that was set last.
pub spec fn exact_time(changes: [TempoChange], step: Int) -> Int {
  claim 0 <= result <= max(step, 0) * 0xFF_FFFF

  if step <= 0 { return 0 }
  latest = changes.last_where(change => change.tick * 16 < step)
  exact_time(changes, step - 1) + (latest?.tempo else 500_000)
}

pub spec fn are_in_order(changes: [TempoChange]) -> Bool {
  every later in 0..changes.size {
    every earlier in 0..later { changes[earlier].tick <= changes[later].tick }
  }
}

pub type TempoMap {
  pub readonly ticks_per_quarter: TicksPerQuarter,
  pub readonly changes: List<TempoChange>,

  // The exact time of each change.
  times: List<i128>,
}
  claim are_in_order(@changes) and are_times_of(@times, @changes) and @times.size == @changes.size

spec fn are_times_of(times: [i128], changes: [TempoChange]) -> Bool {
  times.size <= changes.size
    and every at, time in times { time == exact_time(changes, changes[at].tick * 16) }
}

pub fn TempoMap.new(changes: [TempoChange], ticks_per_quarter: TicksPerQuarter) -> TempoMap {
  proved require are_in_order(changes)

  claim never panics
  claim result.changes == changes and result.ticks_per_quarter == ticks_per_quarter

  var times = List<i128>()
  for at, change in changes {
    times.push(time_after(changes, times, at, step_of(change.tick)))
  }

  TempoMap { ticks_per_quarter, changes, times }
}

// The step's exact time, rounded down. It's refused if that's over a day into the piece.
pub fn TempoMap.time_at(self, step: Step) -> Micros fails Refusal {
  spec exact = exact_time(@changes, step)
  spec scale = 16 * @ticks_per_quarter

  claim never panics
  claim fails == (exact > 86_400_000_000 * scale)
  claim if succeeds { result == exact / scale and result <= day }

  passed = @changes.partition_point(change => step_of(change.tick) <= step)
  time = time_after(@changes, @times, passed, step)
  steps_per_quarter = steps_per_tick * @ticks_per_quarter
  if time > day * steps_per_quarter { fail :too_long }
  Int(time) / steps_per_quarter
}

// The exact time of a step that comes after the first `passed` changes, and before the rest.
fn time_after(changes: [TempoChange], times: [i128], passed: Size, step: Step) -> i128 {
  proved require are_in_order(changes) and are_times_of(times, changes) and passed <= times.size
  proved require passed == 0 or changes[passed - 1].tick * 16 <= step
  proved require passed == changes.size or step <= changes[passed].tick * 16

  claim never panics
  claim result == exact_time(changes, step)

  proof keeps_its_tempo(changes, passed, step)
  if passed == 0 { return i128(step) * first_tempo }
  latest = changes[passed - 1]
  times[passed - 1] + i128(step - step_of(latest.tick)) * i128(latest.tempo)
}
