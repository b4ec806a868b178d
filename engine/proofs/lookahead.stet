// Why the first window in the queue is the hottest, and why both rings are large enough.

part of lookahead

spec fn starting_with(first: Pulse?, melody: Melody) -> [Pulse] {
  if first is some(pulse) { [pulse] + melody.plan() } else { [] }
}

proof fn are_due_first(coming: [Pulse], count: Size, now: Time) {
  require count <= coming.size
  require every pulse in coming[..count] { 0 <= pulse.request.due < now }
  require every pulse in coming[count..] { now <= pulse.request.due }

  claim coming.count(pulse => 0 <= pulse.request.due < now) == count
}

// Each window is open now, and is older and hotter than the next.
spec fn are_open(windows: [Window], now: Int, span: Int) -> Bool {
  (every window in windows { now - span < window.start <= now })
    and every later in 0..windows.size {
      every earlier in 0..later {
        windows[earlier].start < windows[later].start
          and windows[earlier].offset > windows[later].offset
      }
    }
}

// Each window starts on a fired pulse and knows its heat. Any open window that holds a fired pulse
// is outlasted by one of them that's at least as hot.
spec fn are_hottest(
  windows: [Window],
  base: Int,
  fired: [Burst],
  booked: [Burst],
  now: Int,
  span: Int,
) -> Bool {
  opaque

  (every window in windows {
    window.offset + base == heat_between(booked, window.start, window.start + span)
  })
    and (every from: Int {
      windows.count(window => from <= window.start) <= fired.count(burst => from <= burst.start)
    })
    and every from: Int {
      if now - span < from and any burst in fired { from <= burst.start } {
        is_outlasted(windows, from, heat_between(booked, from, from + span) - base)
      }
    }
}

spec fn is_outlasted(windows: [Window], from: Int, offset: Int) -> Bool {
  any window in windows { from <= window.start and offset <= window.offset }
}

pub proof fn first_starts_earliest(fired: [Burst], to_come: [Pulse], limits: Limits, room: Int) {
  require are_playable(fired + bursts_of(to_come), limits, room)

  claim every pulse in to_come { to_come[0].start <= pulse.start }
}

proof fn fit_in_a_window(
  fired: [Burst],
  coming: [Pulse],
  rest: [Pulse],
  now: Int,
  limits: Limits,
  room: Int,
) {
  require 0 <= now <= last_start, are_playable(fired + bursts_of(coming + rest), limits, room)
  require every pulse in coming { now <= pulse.start < now + limits.window }

  claim coming.size <= room and coming.sum(pulse => pulse.width) <= limits.allowance

  spec booked = fired + bursts_of(coming + rest)
  spec to = now + limits.window
  prove booked == fired + bursts_of(coming) + bursts_of(rest)
  prove count_between(bursts_of(coming), now, to) == coming.size
  prove heat_between(bursts_of(coming), now, to) == coming.sum(pulse => pulse.width)
  prove count_between(booked, now, to) <= room and heat_between(booked, now, to) <= limits.allowance
}

proof fn coming_fill_the_window(
  fired: [Burst],
  coming: [Pulse],
  rest: [Pulse],
  now: Int,
  limits: Limits,
  room: Int,
) {
  require 0 <= now <= last_start, are_playable(fired + bursts_of(coming + rest), limits, room)
  require every burst in fired { burst.start < now }
  require every pulse in coming { now <= pulse.start < now + limits.window }
  require if rest.first() is some(pulse) { now + limits.window <= pulse.start }

  spec booked = fired + bursts_of(coming + rest)
  claim heat_between(booked, now, now + limits.window)
    == coming.sum(pulse => pulse.width)
    <= limits.allowance

  spec to = now + limits.window
  prove booked == fired + bursts_of(coming) + bursts_of(rest)
  prove heat_between(fired, now, to) == 0 and heat_between(bursts_of(rest), now, to) == 0
}

proof fn stay_hottest(
  windows: [Window],
  base: Int,
  fired: [Burst],
  booked: [Burst],
  then: Int,
  now: Int,
  span: Int,
) {
  require then <= now, are_hottest(windows, base, fired, booked, then, span)

  claim are_hottest(windows, base, fired, booked, now, span)
}

proof fn oldest_can_go(
  windows: [Window],
  base: Int,
  fired: [Burst],
  booked: [Burst],
  now: Int,
  span: Int,
) {
  require are_hottest(windows, base, fired, booked, now, span),
    windows.size > 0,
    windows[0].start + span <= now

  claim are_hottest(windows[1..], base, fired, booked, now, span)
}

proof fn first_is_hottest(
  windows: [Window],
  base: Int,
  fired: [Burst],
  ahead: [Burst],
  now: Int,
  limits: Limits,
  room: Int,
) {
  spec span = limits.window
  spec booked = fired + ahead

  require are_open(windows, now, span), are_hottest(windows, base, fired, booked, now, span)
  require are_playable(booked, limits, room), every burst in ahead { now <= burst.start }

  spec hottest = if windows.size > 0 { windows[0].offset + base } else { 0 }
  claim 0 <= hottest <= limits.allowance
  claim every from: Int {
    if now - span < from <= now {
      heat_between(booked, from, from + span) <= max(hottest, heat_between(booked, now, now + span))
    }
  }
}

proof fn has_a_place(
  windows: [Window],
  base: Int,
  fired: [Burst],
  ahead: [Burst],
  new: Burst,
  later: [Burst],
  limits: Limits,
  room: Int,
) {
  spec span = limits.window

  require 0 <= new.start <= last_start, every burst in fired { burst.start < new.start }
  require are_open(windows, new.start, span),
    are_hottest(windows, base, fired, fired + ahead, new.start, span)
  require are_playable(fired + [new] + later, limits, room)

  claim windows.size < room
  claim every window in windows { window.start < new.start }
  claim if fired.last() is some(last) { last.start + last.width <= new.start }

  spec from = new.start + 1 - span
  prove windows.count(window => from <= window.start) == windows.size
  prove fired.count(burst => from <= burst.start) == count_between(fired, from, from + span)
  prove windows.count(window => new.start <= window.start) == 0
}

// A new pulse's window replaces those at the end of the queue that are no hotter. `added` is the
// heat that the pulse brings, which is none for melody, as that was booked already.
proof fn takes_its_place(
  windows: [Window],
  kept: Size,
  window: Window,
  base: Int,
  added: Int,
  fired: [Burst],
  ahead: [Burst],
  new: Burst,
  later: [Burst],
  span: Int,
) {
  spec now = new.start
  spec before = fired + ahead
  spec after = fired + [new] + later

  require span >= 1, kept <= windows.size, window.start == now
  require (added == 0 and ahead == [new] + later) or (added == new.width and ahead == later)
  require are_open(windows, now, span), are_hottest(windows, base, fired, before, now, span)
  require every burst in fired { burst.start < now }, every burst in ahead { now <= burst.start }
  require every other in windows { other.start < now }
  require window.offset + base == heat_between(before, now, now + span)
  require every at in kept..windows.size { windows[at].offset <= window.offset }
  require kept == 0 or windows[kept - 1].offset > window.offset

  spec queue = windows[..kept] + [window]
  claim are_open(queue, now, span)
    and are_hottest(queue, base + added, fired + [new], after, now, span)

  prove every from: Int {
    if now - span < from <= now {
      heat_between(after, from, from + span) == heat_between(before, from, from + span) + added
    }
  }

  prove every each in queue {
    each.offset + base + added == heat_between(after, each.start, each.start + span)
  }

  prove every from: Int {
    queue.count(each => from <= each.start) <= (fired + [new]).count(burst => from <= burst.start)
  } by {
    prove windows[..kept].count(each => from <= each.start)
      <= windows.count(each => from <= each.start)
  }
}
