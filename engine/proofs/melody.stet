// Why the whole plan keeps the limits and the turns, given that each of its pulses does.

part of melody

pub proof fn plan_keeps_the_limits(melody: Melody) {
  decreases melody.pending()

  spec limits = melody.limits()
  spec whole = melody.history() + bursts_of(melody.plan())
  claim every pulse in melody.plan() { pulse.is_from(melody.notes(), limits) }
  claim is_rested(whole, limits.rest)
    and is_within_allowance(whole, limits.window, limits.allowance)
  claim every from: Int {
    count_between(whole, from, from + limits.window) <= most_by_notes(melody.notes(), limits)
  }

  if melody.plan().size > 0 {
    spec later = melody.moved_on()
    plan_keeps_the_limits(later)
    prove whole == later.history() + bursts_of(later.plan())
  }
}

pub proof fn plan_is_in_turn(melody: Melody) {
  decreases melody.pending()

  claim are_in_turn(melody.plan())
  claim every turn: Turn {
    if melody.has_reached(turn) {
      every pulse in melody.plan() { turn <= pulse.request.turn() }
    }
  }

  if melody.plan().size > 0 { plan_is_in_turn(melody.moved_on()) }
}

spec fn Melody.moved_on(self) -> Melody {
  var later = self
  _ = later.next()
  later
}
