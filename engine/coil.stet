// A tower's interlock. Whatever it's asked to fire, it keeps the tower's rest and heat allowance.

import ./rig { Limits, Width }
import ./ring { Ring }

// A stretch of time for which a tower is switched on.
pub data Burst { start: Int, width: Width }

pub type Coil {
  pub readonly limits: Limits,

  // No pulse can start before this.
  pub readonly ready: Int,

  // The pulses that may still share a window with the next, and the sum of their widths.
  recent: Ring<Burst>,
  heat: Int,

  cooled: ProofOnly<List<Burst>>,
}
  claim is_rested(@history(), @limits.rest)
  claim is_within_allowance(@history(), @limits.window, @limits.allowance)
  claim @heat == @recent.items().sum(burst => burst.width) and @heat <= @limits.allowance
  claim every burst in @history() { burst.start + burst.width + @limits.rest <= @ready }
  claim every burst in @cooled { burst.start + @limits.window <= @ready }

// No more than `room` pulses may be fired in one window.
pub fn Coil.new(limits: Limits, room: Size) -> Coil {
  require room > 0

  claim result.limits == limits and result.history().size == 0

  recent = Ring(room, Burst { start: 0, width: 1 })
  Coil { limits, ready: 0, recent, heat: 0, cooled: proof_only([]) }
}

// Fires as much of a pulse as the allowance has room for, and returns its width. It returns none
// if there's no room, or if the tower is still resting.
pub fn Coil.fire(edit self, start: Int, wanted: Width) -> Width? {
  claim @limits == old @limits
  claim @history()
    == if result is some(width) {
      (old self).history() + [Burst { start, width }]
    } else {
      (old self).history()
    }

  claim if result is some(width) { width <= wanted }

  // A pulse that's rested for, and fits beside the recent ones, is fired whole.
  claim if start >= old @ready and old @heat + wanted <= @limits.allowance { result == wanted }

  if start < @ready { return none }
  @cool_until(start)
  width = try Width.of(min(wanted, @limits.allowance - @heat))
  proof one_more_fits(@cooled, @recent.items(), Burst { start, width }, @limits)
  @recent.push(Burst { start, width })
  @heat += width
  @ready = start + width + @limits.rest
  width
}

fn Coil.cool_until(edit self, now: Int) {
  require now >= @ready

  claim @limits == old @limits and @ready == now and @history() == (old self).history()
  claim @heat <= old @heat

  @ready = now
  while @recent.first() is some(oldest) and oldest.start + @limits.window <= now {
    @recent.drop_first()
    @heat -= oldest.width
    @cooled = proof_only(@cooled + [oldest])
  }
}

// Every pulse that the coil has fired.
pub spec fn Coil.history(self) -> [Burst] { @cooled + @recent.items() }

pub spec fn is_rested(bursts: [Burst], rest: Int) -> Bool {
  every later in 0..bursts.size {
    every earlier in 0..later {
      bursts[earlier].start + bursts[earlier].width + rest <= bursts[later].start
    }
  }
}

// A pulse's whole width counts against each window that it starts in.
pub spec fn is_within_allowance(bursts: [Burst], window: Int, allowance: Int) -> Bool {
  every from: Int { heat_between(bursts, from, from + window) <= allowance }
}

pub spec fn heat_between(bursts: [Burst], from: Int, to: Int) -> Int {
  bursts.sum(burst => if from <= burst.start < to { burst.width } else { 0 })
}

// The most pulses that the limits let start in one window. Each lasts a microsecond or more.
pub spec fn most_by_limits(limits: Limits) -> Int {
  min(limits.allowance, (limits.window + limits.rest) / (limits.rest + 1))
}

// A window that holds the new pulse holds none of the cooled ones, and no other window changes.
proof fn one_more_fits(cooled: [Burst], recent: [Burst], new: Burst, limits: Limits) {
  require is_within_allowance(cooled + recent, limits.window, limits.allowance)
  require every burst in cooled { burst.start + limits.window <= new.start }
  require recent.sum(burst => burst.width) + new.width <= limits.allowance

  claim is_within_allowance(cooled + recent + [new], limits.window, limits.allowance)
}

// How long the tower is on between two moments. A pulse that runs over either is cut short.
pub spec fn time_on(bursts: [Burst], from: Int, to: Int) -> Int {
  bursts.sum(burst => max(0, min(burst.start + burst.width, to) - max(burst.start, from)))
}

// Counting a pulse where it starts is enough. If a window opens during a pulse, the window that
// opens with that pulse is at least as hot.
pub proof fn time_on_is_within_allowance(bursts: [Burst], limits: Limits, from: Int) {
  require is_rested(bursts, limits.rest),
    is_within_allowance(bursts, limits.window, limits.allowance)
  require Int.min_value() <= from <= Int.max_value()

  claim time_on(bursts, from, from + limits.window) <= limits.allowance

  spec to = from + limits.window
  if bursts.find_where(burst => burst.start < from < burst.start + burst.width) is some(cut) {
    spec opens = bursts[cut].start
    prove every i in 0..cut { bursts[i].start + bursts[i].width <= opens }
    prove every i in cut + 1..bursts.size { bursts[i].start >= from }
    on_for_no_longer_than(bursts, limits.rest, opens + limits.window, to)
    prove time_on(bursts, opens, from) >= from - opens
    prove time_on(bursts, opens, to) == time_on(bursts, opens, from) + time_on(bursts, from, to)
    prove time_on(bursts, opens, to)
      == time_on(bursts, opens, opens + limits.window) + time_on(bursts, opens + limits.window, to)
    prove time_on(bursts, opens, opens + limits.window)
      <= heat_between(bursts, opens, opens + limits.window)
  } else {
    prove time_on(bursts, from, to) <= heat_between(bursts, from, to)
  }
}

// Pulses don't overlap.
proof fn on_for_no_longer_than(bursts: [Burst], rest: Int, from: Int, to: Int) {
  require rest >= 0, is_rested(bursts, rest)

  claim time_on(bursts, from, to) <= max(0, to - from)

  if bursts.last() is some(last) {
    spec earlier = bursts[..bursts.size - 1]
    on_for_no_longer_than(earlier, rest, from, min(to, last.start))
    prove every burst in earlier { burst.start + burst.width <= last.start }
    prove time_on(earlier, from, to) == time_on(earlier, from, min(to, last.start))
  }
}
