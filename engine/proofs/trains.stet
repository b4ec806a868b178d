// Why the heap always has a place for a note, and how many pulses can meet in a window.

part of trains

spec fn are_from(trains: [Train], notes: [Numbered], limits: Limits) -> Bool {
  every train in trains {
    train.has_pulses() and any each in notes { train.is_from(each, limits) }
  }
}

spec fn never_crowd(trains: [Train]) -> Bool {
  every time: Ticks { sounding_at(trains, time) <= max_voices }
}

spec fn sounding_at(trains: [Train], time: Int) -> Int {
  trains.count(train => train.next <= time < train.end)
}

spec fn lasting_past(trains: [Train], time: Int) -> Int { trains.count(train => time < train.end) }

spec fn between(trains: [Train], from: Int, to: Int) -> Int {
  claim result >= 0

  trains.sum(train => train.pulses_between(from, to))
}

// How many of the trains' pulses could be fired in the window that starts at `from`.
spec fn near(trains: [Train], from: Int, limits: Limits) -> Int {
  between(trains, from - limits.max_nudge, from + limits.window)
}

spec fn Trains.pending_between(self, from: Int, to: Int) -> Int {
  between(@heap.items(), from, to) + between(@queue[@started..], from, to)
}

// Whether no train's next pulse comes before this turn. `has_reached` only looks at the heap's top.
spec fn Trains.has_none_before(self, turn: Turn) -> Bool {
  (every train in @heap.items() { turn <= train.turn() })
    and every train in @queue[@started..] { turn <= train.turn() }
}

proof fn queue_has_the_notes(notes: [Numbered], limits: Limits, unsorted: [Train], queue: [Train]) {
  require fit_the_voices(notes), is_permutation(queue, unsorted)
  require unsorted == notes.filter(each => each.note.length > 0).map(each => Train(each, limits))

  claim never_crowd(queue)
  claim between(queue, 0, last_time) == pulses_in(unnumbered(notes))
  claim every from: Int { near(queue, from, limits) <= most_by_notes(notes, limits) }

  spec kept = notes.filter(each => each.note.length > 0)
  prove every time: Ticks { sounding_at(queue, time) <= max_voices } by {
    spec micros = time / ticks_per_micro
    prove sounding_at(unsorted, time)
      == kept.count(each => each.note.start <= micros < each.note.end())
  }

  prove every each in kept {
    Train(each, limits).pulses_between(0, last_time) == each.note.pulse_count()
  } by {
    // A whole train has as many pulses as its note.
    has_its_notes_pulses(each, limits)
  }

  prove between(unsorted, 0, last_time) == pulses_in(unnumbered(kept))
  prove every from: Int { near(queue, from, limits) <= most_by_notes(notes, limits) } by {
    spec span = limits.window + limits.max_nudge
    prove every each in kept {
      Train(each, limits).pulses_between(from - limits.max_nudge, from + limits.window)
        <= each.note.pulses_within(span)
    } by {
      is_never_denser(each, limits, from - limits.max_nudge, span)
    }

    prove near(unsorted, from, limits) <= most_by_notes(kept, limits)
  }
}

proof fn queue_has_the_beats(
  notes: [Numbered],
  limits: Limits,
  unsorted: [Train],
  queue: [Train],
  time: Time,
) {
  spec kept = notes.filter(each => each.note.length > 0)

  require is_permutation(queue, unsorted), unsorted == kept.map(each => Train(each, limits))

  claim between(queue, 0, time) == pulses_before(unnumbered(notes), time)

  prove every each in kept {
    Train(each, limits).pulses_between(0, time) == each.note.pulses_before(time)
  }
}

proof fn are_pending_before(trains: Trains, time: Time) {
  require trains.is_settled()

  spec waiting = trains.queue[trains.started..]
  claim trains.pending_before(time) <= trains.pending()
  claim if trains.peek() is not some(request) or time <= request.due {
    trains.pending_before(time) == 0
  }

  claim every at, train in waiting {
    if time <= train.request().due { between(waiting[at..], 0, time) == 0 }
  }

  prove every train in trains.heap.items() + waiting {
    train.pulses_between(0, time) <= train.pulses_between(0, last_time)
      and (time > train.request().due or train.pulses_between(0, time) == 0)
  }
}

// What the heap holds once its top's pulse has gone.
spec fn after_top(top: Train, others: [Train]) -> [Train] {
  if top.next + top.period < top.end {
    others + [Train { ..top, next: top.next + top.period }]
  } else {
    others
  }
}

proof fn stay_on_their_beats(
  top: Train,
  others: [Train],
  heap: [Train],
  notes: [Numbered],
  limits: Limits,
) {
  require are_from([top] + others, notes, limits), is_permutation(heap, after_top(top, others))

  claim are_from(heap, notes, limits)

  if notes.first_where(each => top.is_from(each, limits)) is some(source) {
    stays_on_its_beat(top, source, limits)
  }
}

proof fn top_moves_on(top: Train, others: [Train], heap: [Train], from: Int, to: Int) {
  require top.has_pulses()

  spec moved = Train { ..top, next: top.next + top.period }

  require is_permutation(heap, if moved.next < moved.end { others + [moved] } else { others })

  claim between(heap, from, to)
    == between([top] + others, from, to) - Int(from <= top.request().due < to)

  // The other trains are only reordered.
  loses_one_pulse(top, from, to)
}

// Every note in the heap is still sounding when the next one starts.
proof fn has_a_voice(queue: [Train], started: Size, heap: [Train]) {
  require started < queue.size, never_crowd(queue), queue[started].has_pulses()

  spec time = queue[started].next

  require every train in queue[..started] { train.next <= time }
  require every train in heap { time < train.end }
  require lasting_past(heap, time) <= lasting_past(queue[..started], time)

  claim heap.size < max_voices

  prove lasting_past(heap, time) == heap.size
  prove lasting_past(queue[..started], time) == sounding_at(queue[..started], time)
}
