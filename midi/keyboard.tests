import ./sequence { Action }

const on: Action = :press(60, 127)
const off: Action = :release(60)

// Plays one action a tick, on one line, in a piece that ends at 99. Returns the starts and ends.
fn spans_of(actions: [Action]) -> List<(Int, Int)> {
  spans_in(List.filled_by(actions.size, tick => {
    Gesture { tick, track: 1, channel: 1, action: actions[tick] }
  }))
}

fn spans_in(gestures: [Gesture]) -> List<(Int, Int)> {
  strokes_of(gestures, 99).map(stroke => (Int(stroke.start), Int(stroke.end))).sorted()
}

test "a note lasts until its key comes up, or else the piece ends" {
  expect spans_of([on, off, on]) == [(0, 1), (2, 99)]
}

test "a key is down while its note-ons outnumber its note-offs" {
  expect spans_of([on, on, off, off]) == [(0, 1), (1, 3)]
}

test "a note-off is ignored while its key is up" {
  expect spans_of([off, on, off, off, on, off]) == [(1, 2), (4, 5)]
  expect spans_of([:pedal_down, on, off, off, on, :pedal_up, off]) == [(1, 4), (4, 6)]
}

test "the pedal holds a note whose key comes up, however often it's pushed" {
  expect spans_of([on, :pedal_down, off, :pedal_down, :pedal_up]) == [(0, 4)]
  expect spans_of([on, :pedal_down, off]) == [(0, 99)]
  expect spans_of([on, off, :pedal_down]) == [(0, 1)]
}

test "lifting the pedal leaves a key that's down again" {
  expect spans_of([:pedal_down, on, off, on, :pedal_up, off]) == [(1, 3), (3, 5)]
}

test "a pedal works on its channel in every track, but a key is its line's own" {
  gestures = [
    Gesture { tick: 0, track: 3, channel: 1, action: :pedal_down },
    Gesture { tick: 1, track: 1, channel: 1, action: on },
    Gesture { tick: 2, track: 2, channel: 1, action: on },
    Gesture { tick: 3, track: 1, channel: 2, action: on },
    Gesture { tick: 4, track: 1, channel: 1, action: off },
    Gesture { tick: 5, track: 1, channel: 2, action: off },
    Gesture { tick: 6, track: 1, channel: 2, action: :pedal_up },
    Gesture { tick: 7, track: 4, channel: 1, action: :pedal_up },
  ]

  expect spans_in(gestures) == [(1, 7), (2, 99), (3, 5)]
}
