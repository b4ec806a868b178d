// Why a train has just its note's pulses, each on its beat.

part of train

pub proof fn starts_on_its_beat(numbered: Numbered, limits: Limits) {
  require numbered.note.length > 0

  claim Train(numbered, limits).is_from(numbered, limits)
}

pub proof fn stays_on_its_beat(train: Train, numbered: Numbered, limits: Limits) {
  require train.is_from(numbered, limits), train.has_pulses()

  claim train.request().is_from(numbered, limits)
  claim if train.next + train.period < train.end {
    Train { ..train, next: train.next + train.period }.is_from(numbered, limits)
  }
}

// Moving a train on takes away its first pulse, and no other.
pub proof fn loses_one_pulse(train: Train, from: Int, to: Int) {
  require train.has_pulses()

  spec rest = Train { ..train, next: train.next + train.period }
  claim rest.pulses_between(from, to)
    == train.pulses_between(from, to) - Int(from <= train.request().due < to)
  claim if rest.next >= rest.end { rest.pulses_between(from, to) == 0 }
}

pub proof fn has_its_notes_pulses(numbered: Numbered, limits: Limits) {
  claim Train(numbered, limits).pulses_between(0, last_time) == numbered.note.pulse_count()
}

pub proof fn is_never_denser(numbered: Numbered, limits: Limits, from: Int, span: Micros) {
  spec train = Train(numbered, limits)
  claim train.pulses_between(from, from + span) <= numbered.note.pulses_within(span)

  spec most = min(span, numbered.note.length) * ticks_per_micro
  prove numbered.note.pulses_within(span) == periods_in(most, train.period)
}
