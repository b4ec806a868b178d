// Narrows a part's pulses in proportion, wherever they ask for too much heat. Otherwise they'd
// spend it all early in a window and then fall silent, which sounds like a stutter.
//
// A window opens wherever a pulse starts. If the part asks for more than its budget there, each of
// its pulses gets the same share of its width. A pulse is in many windows, and gets the least.

import ./coil { last_start }
import ./rig { Span, Width }
import ./trains { Trains }

type Budget = Int where 0 <= it <= 60_000_000

// The pulses that start before `until` may have `budget / demand` of their widths.
data Share { budget: Budget = 1, demand: u64 = 1, until: Int = 0 } where u64(budget) <= demand

// Windows that open in the same sixteenth of a window are kept as one, with the least share and the
// latest end, so that any number of them fit in an array.
const slices = 16

pub type Pacer {
  window: Span,

  // A copy of the part's trains, which runs a window ahead of them.
  ahead: Trains,

  // By the time that a place is used for another slice, its windows have all ended.
  shares: [Share; slices + 1] = [Share {}; slices + 1],

  // The least of those, which is looked for again once it has ended.
  least: Share = Share {},
}
  claim @ahead.is_settled()

pub fn Pacer.new(take trains: Trains, window: Span) -> Pacer {
  proved require trains.is_settled()

  Pacer { window, ahead: trains }
}

// Opens a window on the pulses that `trains` has left. `budget` is the heat that they may have in
// it. `now` never goes back.
pub fn Pacer.open_window(edit self, now: Int, trains: Trains, budget: Budget) {
  proved require 0 <= now <= last_start

  claim never panics
  claim terminates

  until = now + @window
  while @ahead.peek() is some(request) and request.due < until {
    decreases @ahead.pending()

    @ahead.advance()
  }

  demand = @ahead.passed_width -% trains.passed_width
  if demand > u64(budget) { @keep(Share { budget, demand, until }, now) }
  if @least.until <= now { @least = @least_at(now) }
}

// Narrows a pulse that starts as the latest window opens. None can be under a microsecond wide.
pub fn Pacer.paced(self, width: Width) -> Width {
  claim never panics
  claim result <= width

  if u64(@least.budget) == @least.demand { return width }
  max(1, Int(u64(width * @least.budget) / @least.demand))
}

fn Pacer.keep(edit self, share: Share, now: Size) {
  edit kept = @shares[now / @window.ceil_div(slices) % (slices + 1)]
  if kept.until <= now or share.is_under(kept) { kept = share } else { kept.until = share.until }
  if now < @least.until and not @least.is_under(share) { @least = share }
}

fn Pacer.least_at(self, now: Size) -> Share {
  var least = Share {}
  for share in @shares {
    if now < share.until and share.is_under(least) { least = share }
  }

  least
}

fn Share.is_under(self, other: Share) -> Bool {
  i128(@budget) * i128(other.demand) < i128(other.budget) * i128(@demand)
}
