// A tower's interlock. No pulse can be fired through it without the tower's rest, or over its heat
// allowance.

part proofs/coil

import ./rig { Limits, Width }
import ./ring { Ring }
import ./score { last_time, year }

// A stretch of time for which a tower is switched on.
pub data Burst { start: Int, width: Width }

// The last pulse that can be due can be nudged by a second.
pub const last_start = last_time + 1_000_000

pub type Coil {
  pub readonly limits: Limits,

  // No pulse can start before this.
  pub readonly ready: Int,

  // The pulses that may still share a window with the next, and the sum of their widths.
  recent: Ring<Burst>,
  heat: Int,

  cooled: ProofOnly<List<Burst>>,
}
  claim 0 <= @ready <= 3 * year
  claim is_rested(@history(), @limits.rest)
  claim is_within_allowance(@history(), @limits.window, @limits.allowance)
  claim @heat == @recent.items().sum(burst => burst.width) and @heat <= @limits.allowance
  claim every burst in @history() { burst.start + burst.width + @limits.rest <= @ready }
  claim every burst in @cooled { burst.start + @limits.window <= @ready }

// No more than `room` pulses may be fired in one window.
pub fn Coil.new(limits: Limits, room: Size) -> Coil {
  require room > 0

  claim result.limits == limits and result.history().size == 0
  claim result.room() == room and result.ready == 0

  recent = Ring(room, Burst { start: 0, width: 1 })
  Coil { limits, ready: 0, recent, heat: 0, cooled: proof_only([]) }
}

// Lets the coil cool until the moment at which a pulse might start.
pub fn Coil.cool_until(edit self, now: Int) {
  require now >= @ready
  proved require now <= last_start

  claim never panics
  claim terminates
  claim @limits == old @limits and @room() == (old self).room()
  claim @ready == now and @is_cooled() and @history() == (old self).history()

  @ready = now
  while @recent.first() is some(oldest) and oldest.start + @limits.window <= now {
    @recent.drop_first()
    @heat -= oldest.width
    @cooled = proof_only(@cooled + [oldest])
  }
}

// The widest pulse that the allowance has room for, once the coil has cooled.
pub fn Coil.spare_heat(self) -> Size {
  claim never panics
  claim if @is_cooled() {
    result + heat_between(@history(), @ready + 1 - @limits.window, @ready + 1) == @limits.allowance
  } by {
    // `heat` is the sum of the recent pulses, and those are the window's.
    recent_fill_the_window(@cooled, @recent.items(), @ready, @limits.window)
  }

  @limits.allowance - @heat
}

// Fires a pulse at the moment that the coil has cooled until.
pub fn Coil.fire(edit self, width: Width) {
  spec from = old @ready + 1 - old @limits.window
  require width <= @spare_heat()
  proved require @is_cooled()
  proved require @room() >= most_by_limits(@limits)
    or count_between(@history(), from, @ready + 1) < @room()

  claim never panics
  claim terminates
  claim @limits == old @limits and @room() == (old self).room()
  claim @ready == old @ready + width + @limits.rest
  claim @history() == (old self).history() + [Burst { start: old @ready, width }]

  burst = Burst { start: @ready, width }
  proof recent_fill_the_window(@cooled, @recent.items(), @ready, @limits.window)
  proof one_more_fits(@cooled, @recent.items(), burst, @limits)
  proof limits_bound_the_count(@history() + [burst], @limits, from)
  @recent.push(burst)
  @heat += width
  @ready += width + @limits.rest
}

// Whether the recent pulses are just those that share a window with one that starts at `ready`.
pub spec fn Coil.is_cooled(self) -> Bool {
  @ready <= last_start
    and every burst in @recent.items() { @ready - @limits.window < burst.start < @ready }
}

// Every pulse that the coil has fired.
pub spec fn Coil.history(self) -> [Burst] { @cooled + @recent.items() }

pub spec fn Coil.room(self) -> Int { @recent.capacity() }

pub spec fn is_rested(bursts: [Burst], rest: Int) -> Bool {
  every later in 0..bursts.size {
    every earlier in 0..later {
      bursts[earlier].start + bursts[earlier].width + rest <= bursts[later].start
    }
  }
}

// A pulse's whole width counts against each window that it starts in.
pub spec fn is_within_allowance(bursts: [Burst], window: Int, allowance: Int) -> Bool {
  every from: Int { heat_between(bursts, from, from + window) <= allowance }
}

pub spec fn heat_between(bursts: [Burst], from: Int, to: Int) -> Int {
  bursts.sum(burst => if from <= burst.start < to { burst.width } else { 0 })
}

pub spec fn count_between(bursts: [Burst], from: Int, to: Int) -> Int {
  bursts.count(burst => from <= burst.start < to)
}

// Whether a coil with this much room would fire all of these whole.
pub spec fn are_playable(bursts: [Burst], limits: Limits, room: Int) -> Bool {
  opaque

  is_rested(bursts, limits.rest)
    and is_within_allowance(bursts, limits.window, limits.allowance)
    and every from: Int { count_between(bursts, from, from + limits.window) <= room }
}

// The most pulses that the limits let start in one window. Each lasts a microsecond or more.
pub spec fn most_by_limits(limits: Limits) -> Int {
  min(limits.allowance, (limits.window + limits.rest) / (limits.rest + 1))
}

// How long the tower is on between two moments. A pulse that runs over either is cut short.
pub spec fn time_on(bursts: [Burst], from: Int, to: Int) -> Int {
  bursts.sum(burst => max(0, min(burst.start + burst.width, to) - max(burst.start, from)))
}
