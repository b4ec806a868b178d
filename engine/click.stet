// The sound of one spark.
//
// A click is a sharp rise in pressure, and then a long, shallow dip of the same area, so a train of
// them has no constant offset. It's kept at 32 positions between one sample and the next, because
// high notes sound rough if each click is rounded to a whole sample.

import math { pi }

pub type SampleRate = Int where 8000 <= it <= 384_000

pub const phases = 32

// The peak of the loudest click. One from each channel can be added together and still fit.
const peak = 0.5

pub type Click {
  // How many samples a click lasts.
  pub readonly size: Size,

  // A row of `size` samples for each phase.
  rows: List<F32>,
}
  claim @rows.size == phases * @size and @size <= 1536

pub fn Click.new(sample_rate: SampleRate) -> Click {
  size = (sample_rate * 4 / 1000).round_up(16)  // About 4 ms, in whole vectors.

  // A bell curve that's at least a sample wide has almost nothing in it that could alias.
  spread = max(1.0, 30e-6 * F64(sample_rate))
  lead = 4.0 * spread
  dip_size = F64(size - 2) - lead  // Even at the last phase, the dip is over by the last sample.

  var rows = List<F32>()
  for phase in 0..phases {
    invariant rows.size == phase * size

    times = List.filled_by(size, at => F64(at) - lead - F64(phase) / F64(phases))
    spike = times.map(time => (-0.5 * (time / spread).powi(2)).exp())
    dip = times.map(time => (pi * time.clamp(0.0, dip_size) / dip_size).sin().powi(2))
    depth = math.sum(spike) / math.sum(dip)
    for at in 0..size { rows.push(F32(peak * (spike[at] - depth * dip[at]))) }
  }

  Click { size, rows }
}

// Adds a click that starts `phase` 32nds of a sample after the start of `mix`.
pub simd fn Click.add_to(self, edit mix: [F32], phase: Size, loudness: F32) {
  require phase < phases, mix.size >= @size

  claim never panics

  row = @rows[phase * @size..][..@size]
  for at, sample in row { mix[at] += loudness * sample }
}
