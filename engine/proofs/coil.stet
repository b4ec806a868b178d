// Why a pulse that the interlock lets through keeps the limits, and has a place in its ring.

part of coil

// A window that holds the new pulse holds none of the cooled ones, and no other window changes.
proof fn one_more_fits(cooled: [Burst], recent: [Burst], new: Burst, limits: Limits) {
  require is_within_allowance(cooled + recent, limits.window, limits.allowance)
  require every burst in cooled { burst.start + limits.window <= new.start }
  require recent.sum(burst => burst.width) + new.width <= limits.allowance

  claim is_within_allowance(cooled + recent + [new], limits.window, limits.allowance)
}

// Counting a pulse where it starts is enough. If a window opens during a pulse, the window that
// opens with that pulse is at least as hot.
pub proof fn time_on_is_within_allowance(bursts: [Burst], limits: Limits, from: Int) {
  require is_rested(bursts, limits.rest),
    is_within_allowance(bursts, limits.window, limits.allowance)
  require Int.min_value() <= from <= Int.max_value()

  claim time_on(bursts, from, from + limits.window) <= limits.allowance

  spec to = from + limits.window
  if bursts.find_where(burst => burst.start < from < burst.start + burst.width) is some(cut) {
    spec opens = bursts[cut].start

    // The earlier window gains this much at its start, and loses no more than that at its end.
    prove time_on(bursts, opens, from) >= from - opens
    on_for_no_longer_than(bursts, limits.rest, opens + limits.window, to)
    prove time_on(bursts, opens, to) == time_on(bursts, opens, from) + time_on(bursts, from, to)
    prove time_on(bursts, opens, to)
      == time_on(bursts, opens, opens + limits.window) + time_on(bursts, opens + limits.window, to)
    prove time_on(bursts, opens, opens + limits.window)
      <= heat_between(bursts, opens, opens + limits.window)
  } else {
    prove time_on(bursts, from, to) <= heat_between(bursts, from, to)
  }
}

// Pulses don't overlap.
proof fn on_for_no_longer_than(bursts: [Burst], rest: Int, from: Int, to: Int) {
  require rest >= 0, is_rested(bursts, rest)

  claim time_on(bursts, from, to) <= max(0, to - from)

  if bursts.last() is some(last) {
    spec earlier = bursts[..bursts.size - 1]
    on_for_no_longer_than(earlier, rest, from, min(to, last.start))
  }
}

pub proof fn room_is_enough(bursts: [Burst], limits: Limits, room: Int, most: Int) {
  require is_rested(bursts, limits.rest),
    is_within_allowance(bursts, limits.window, limits.allowance)
  require every from: Int { count_between(bursts, from, from + limits.window) <= most }
  require room >= min(most_by_limits(limits), most)

  claim are_playable(bursts, limits, room)

  prove every from: Int { count_between(bursts, from, from + limits.window) <= room } by {
    limits_bound_the_count(bursts, limits, from)
  }
}

proof fn limits_bound_the_count(bursts: [Burst], limits: Limits, from: Int) {
  require is_rested(bursts, limits.rest),
    heat_between(bursts, from, from + limits.window) <= limits.allowance

  claim count_between(bursts, from, from + limits.window) <= most_by_limits(limits)

  are_spread_out(bursts, limits.rest, from, from + limits.window)
}

proof fn are_spread_out(bursts: [Burst], rest: Int, from: Int, to: Int) {
  require rest >= 0, is_rested(bursts, rest)

  claim count_between(bursts, from, to) * (rest + 1) <= max(0, to - from + rest)

  if bursts.last() is some(last) {
    spec earlier = bursts[..bursts.size - 1]
    are_spread_out(earlier, rest, from, min(to, last.start - rest))
  }
}

// Once a coil has cooled, its recent pulses are just those in the window that ends now.
proof fn recent_fill_the_window(cooled: [Burst], recent: [Burst], now: Int, window: Int) {
  require every burst in cooled { burst.start + window <= now }
  require every burst in recent { now - window < burst.start < now }

  claim heat_between(cooled + recent, now + 1 - window, now + 1) == recent.sum(burst => burst.width)
  claim count_between(cooled + recent, now + 1 - window, now + 1) == recent.size
}
