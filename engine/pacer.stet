// Narrows a part's pulses in proportion, wherever they ask for too much heat. Otherwise they'd
// spend it all early in a window and then fall silent, which sounds like a stutter.
//
// Each pulse opens a window. If that window's pulses ask for more than its budget, they all get the
// same share of their widths. A pulse is in many windows, and gets the least of their shares.

import ./rig { Span, Width }
import ./score { year }
import ./train { Request }
import ./trains { Trains }

type Budget = Int where 0 <= it <= 60_000_000

// The pulses that are due before `until` may have `budget / demand` of their widths.
data Share { budget: Budget = 1, demand: u64 = 1, until: Int = 0 } where u64(budget) <= demand

// Windows that open in the same sixteenth of a window are kept as one, with the least share and the
// latest end, so that any number of them fit in an array.
const slices = 16

pub type Pacer {
  window: Span,

  // A copy of the part's trains, which runs a window ahead of them.
  ahead: Trains,

  // By the time that a place is used for another slice, its windows have all ended.
  shares: [Share; slices + 1] = [Share {}; slices + 1],

  // The least of those, which is looked for again once it has ended.
  least: Share = Share {},
}
  claim @ahead.is_settled()

pub fn Pacer.new(take trains: Trains, window: Span) -> Pacer {
  proved require trains.is_settled()

  Pacer { window, ahead: trains }
}

// The width for `request`, which is the next pulse of `trains`. `budget` is the heat that their
// part may have in the window that it opens.
pub fn Pacer.width_for(edit self, request: Request, trains: Trains, budget: Budget) -> Width {
  proved require 0 <= request.due < 2 * year

  claim never panics
  claim terminates
  claim result <= request.width

  until = request.due + @window
  while @ahead.peek() is some(later) and later.due < until {
    decreases @ahead.pending()

    @ahead.advance()
  }

  demand = @ahead.asked -% trains.asked
  if demand > u64(budget) { @keep(Share { budget, demand, until }, request.due) }
  if @least.until <= request.due { @least = @least_at(request.due) }
  @least.of(request.width)
}

fn Pacer.keep(edit self, share: Share, now: Size) {
  edit kept = @shares[now / @window.ceil_div(slices) % (slices + 1)]
  if kept.until <= now or share.is_under(kept) { kept = share } else { kept.until = share.until }
  if now < @least.until and not @least.is_under(share) { @least = share }
}

fn Pacer.least_at(self, now: Size) -> Share {
  var least = Share {}
  for share in @shares {
    if now < share.until and share.is_under(least) { least = share }
  }

  least
}

fn Share.is_under(self, other: Share) -> Bool {
  i128(@budget) * i128(other.demand) < i128(other.budget) * i128(@demand)
}

// No pulse can be narrower than a microsecond.
fn Share.of(self, width: Width) -> Width {
  claim result <= width

  if u64(@budget) == @demand { width } else { max(1, Int(u64(width * @budget) / @demand)) }
}
