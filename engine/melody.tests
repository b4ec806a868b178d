import ./helpers { numbered }
import ./score { Note }

fn planned(notes: [Note], limits: Limits = Limits {}) -> (List<Pulse>, Size) {
  var melody = Melody(numbered(notes), limits), pulses = List<Pulse>()
  while melody.next() is some(pulse) { pulses.push(pulse) }
  (pulses, melody.dropped)
}

test "a pulse that collides is nudged, and the next of its note is on time" {
  (pulses, dropped) =
    planned([Note { start: 0, length: 1, key: 60 }, Note { start: 20, length: 5000, key: 69 }])

  expect pulses.map(pulse => pulse.start) == [0, 250, 2292, 4565] and dropped == 0
}

test "a pulse is dropped if it would have to wait longer than the longest nudge" {
  notes = List.filled(4, Note { start: 0, length: 1, key: 60 })
  expect planned(notes, Limits { max_nudge: 750 }).1 == 0
  (pulses, dropped) = planned(notes, Limits { max_nudge: 749 })
  expect pulses.map(pulse => pulse.start) == [0, 250, 500] and dropped == 1
}

test "a note that's too hot is narrowed evenly, and doesn't stutter" {
  note = Note { start: 0, length: 999_999, key: 93 }
  (pulses, dropped) = planned([note], Limits { window: 49_900 })
  expect pulses.size == 1760 and dropped == 0
  expect pulses.all(pulse => pulse.width == 5000 / 88 and pulse.start == pulse.request.due)
}

test "a note has its full width again once the one that crowded it has ended" {
  (pulses, _) = planned([
    Note { start: 0, length: 300_000, key: 81 },
    Note { start: 0, length: 100_000, key: 79 },
  ])

  expect pulses.all(pulse => pulse.start > 90_000 or pulse.width < 100)
  expect pulses.all(pulse => pulse.start < 150_000 or pulse.width == 100)
}

// The faint pulses can't be narrowed to their share. They leave a heat of 10 for the high note's
// first pulse, whose own share is 24, and keep the tower busy until 9,989.
test "a nudged pulse only has to fit at the width that the allowance leaves it" {
  (start, first) = each((9949, (9989, 10)), (9948, (10_186, 10)))
  faint = List.filled_by(50, at => Note { start: at * 200, length: 1, key: 60, velocity: 1 })
  high = Note { start, length: 300, key: 108 }
  (pulses, _) = planned(faint + [high], Limits { rest: 188, allowance: 60 })
  expect pulses[50..].map(pulse => (pulse.start, Int(pulse.width))) == [first]
}
