// Works out how much heat the melody can spare.
//
// An accompaniment pulse shares windows with melody that's still to come, so the melody is planned
// a whole window ahead. The pulse may have what's left of the hottest window that it's in. Only
// windows that start on a pulse can be the hottest, and a monotonic queue finds it in constant
// time, amortized.

import ./melody { Melody }
import ./pulse { Pulse }
import ./rig { Limits }
import ./ring { Ring }
import ./score { max_pulses }
import ./train { Numbered, Request }
import ./trains { fit_the_voices, pulses_in }

// The window that starts on a fired pulse. Its heat is `offset + accompaniment_heat`, so that an
// accompaniment pulse heats every open window with one addition.
data Window { start: Int, offset: Int }

pub type Lookahead {
  pub readonly limits: Limits,
  melody: Melody,

  // The melody that starts within a window from now, the sum of its widths, and the pulse after it.
  coming: Ring<Pulse>,
  coming_heat: Size = 0,
  beyond: Pulse?,

  // The open windows that may yet be the hottest. Each is older and hotter than the next.
  windows: Ring<Window>,
  accompaniment_heat: Size = 0,
}
  claim @melody.limits() == @limits
  claim every pulse in @coming.items() { pulse.is_from(@notes(), @limits) }
  claim if @beyond is some(pulse) { pulse.is_from(@notes(), @limits) }

pub spec fn Lookahead.notes(self) -> [Numbered] { @melody.notes() }

// No more than `room` pulses, of either part, may be fired in one window.
pub fn Lookahead.new(notes: [Numbered], limits: Limits, room: Size) -> Lookahead {
  proved require fit_the_voices(notes) and pulses_in(notes) <= max_pulses
  proved require every each in notes { each.note.part is :melody }

  claim result.notes() == notes and result.limits == limits

  var melody = Melody(notes, limits)
  beyond = melody.next()
  request = Request { note: 0, due: 0, latest: 0, width: 1 }
  Lookahead {
    limits,
    melody,
    beyond,
    coming: Ring(room, Pulse { request, part: :melody, start: 0, width: 1 }),
    windows: Ring(room, Window { start: 0, offset: 0 }),
  }
}

pub fn Lookahead.next_melody(self) -> Pulse? {
  claim if result is some(pulse) { pulse.is_from(@notes(), @limits) }

  @coming.first() else @beyond
}

pub fn Lookahead.dropped(self) -> Size { @melody.dropped }

// `now` may never go back, or pass the start of the next melody pulse.
pub fn Lookahead.move_to(edit self, now: Int) {
  claim @notes() == (old self).notes() and @limits == old @limits

  while @beyond is some(pulse) and pulse.start < now + @limits.window {
    @coming.push(pulse)
    @coming_heat += pulse.width
    @beyond = @melody.next()
  }

  while @windows.first() is some(oldest) and oldest.start + @limits.window <= now {
    @windows.drop_first()
  }
}

// What the melody leaves of the allowance, in the window that starts now.
pub fn Lookahead.budget(self) -> Size { @limits.allowance - @coming_heat }

// The widest accompaniment pulse that can start now and leave the melody all that it planned on.
pub fn Lookahead.spare_heat(self) -> Size {
  hottest = @windows.first() else return @budget()
  min(@budget(), @limits.allowance - (hottest.offset + @accompaniment_heat))
}

// Takes account of a pulse that starts now. If it's melody, it has to be `next_melody`.
pub fn Lookahead.record(edit self, pulse: Pulse) {
  claim @notes() == (old self).notes() and @limits == old @limits

  offset = @coming_heat - @accompaniment_heat
  while @windows.last() is some(newest) and newest.offset <= offset { @windows.drop_last() }
  @windows.push(Window { start: pulse.start, offset })

  match pulse.part {
    :melody => {
      @coming.drop_first()
      @coming_heat -= pulse.width
    }
    :accompaniment => @accompaniment_heat += pulse.width
  }
}
