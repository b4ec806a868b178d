// Finds where the bar lines fall.

import ./refusal { Refusal }
import ./sequence { Sequence, Signature, Tick, TicksPerQuarter }
import ./tempo { Step, step_of, steps_per_tick }

const max_bars = 100_000

// The start of each bar that starts before the piece ends.
pub fn bar_lines(sequence: Sequence) -> List<Step> fails Refusal {
  claim never panics
  claim terminates
  claim if succeeds and sequence.end > 0 { result.size > 0 }

  var starts = List<Step>(), current = Signature { tick: 0, beats: 4, beat: 16 }
  for next in sequence.signatures {
    add_bars(edit starts, current, next.tick, sequence.ticks_per_quarter)
    current = next
  }

  add_bars(edit starts, current, sequence.end, sequence.ticks_per_quarter)
  starts
}

// A time signature starts a bar wherever it is, and its last bar is cut short at `until`.
fn add_bars(
  edit starts: List<Step>,
  signature: Signature,
  until: Tick,
  ticks_per_quarter: TicksPerQuarter,
) fails Refusal {
  claim never panics
  claim terminates
  claim if succeeds { starts.size >= old starts.size + Int(signature.tick < until) }

  sixty_fourth = steps_per_tick * ticks_per_quarter / 16
  var start: Int = step_of(signature.tick)
  while start < step_of(until) {
    if starts.size >= max_bars { fail :too_many_bars }
    starts.push(start)
    start += signature.beats * signature.beat * sixty_fourth
  }
}
