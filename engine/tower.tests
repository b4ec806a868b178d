import ./helpers { numbered }
import ./score { Micros, Note }

fn fired(notes: [Note], limits: Limits = Limits {}) -> List<(Part, Int, Int)> {
  var tower = Tower(numbered(notes), limits), pulses = List<(Part, Int, Int)>()
  while tower.fire_next() is some(pulse) { pulses.push((pulse.part, pulse.start, pulse.width)) }
  expect pulses.size + tower.dropped(:melody) + tower.dropped(:accompaniment)
    == notes.sum(note => note.pulse_count())

  pulses
}

fn click(part: Part, start: Micros) -> Note { Note { start, length: 1, key: 60, part } }

test "accompaniment that's due first still waits for the melody" {
  expect fired([click(:accompaniment, 0), click(:melody, 249)])
    == [(:melody, 249, 100), (:accompaniment, 499, 100)]
}

test "accompaniment goes first if there's just time for its rest" {
  expect fired([click(:accompaniment, 0), click(:melody, 250)])
    == [(:accompaniment, 0, 100), (:melody, 250, 100)]
}

test "accompaniment is dropped if the melody keeps it waiting too long" {
  expect fired([click(:accompaniment, 0), click(:melody, 200), click(:melody, 450)])
    == [(:melody, 200, 100), (:melody, 450, 100)]
}

test "accompaniment leaves heat for melody that hasn't started yet" {
  limits = Limits { allowance: 130 }
  expect fired([click(:accompaniment, 0), click(:melody, 49_999)], limits)
    == [(:accompaniment, 0, 30), (:melody, 49_999, 100)]

  expect fired([click(:accompaniment, 0), click(:melody, 50_000)], limits)
    == [(:accompaniment, 0, 100), (:melody, 50_000, 100)]
}

test "accompaniment is held back by a window with melody on both sides of it" {
  notes = [click(:melody, 0), click(:accompaniment, 25_000), click(:melody, 49_999)]
  expect fired(notes, Limits { allowance: 210 })[1] == (:accompaniment, 25_000, 10)
  expect fired(notes, Limits { allowance: 200 }).all(pulse => pulse.0 is :melody)
}

test "a hot melody is untouched by a chord, which gets the heat that's left" {
  tune = Note { start: 20_000, length: 300_000, key: 81 }
  chord = [48, 52, 55].map(key => Note { start: 0, length: 400_000, key, part: :accompaniment })
  pulses = fired([tune] + chord)
  expect pulses.filter(pulse => pulse.0 is :melody) == fired([tune])
  middle = pulses.filter(pulse => 100_000 <= pulse.1 < 150_000)
  expect 4900 <= middle.sum(pulse => pulse.2) <= 5000
}

test "there's room to remember the densest pulses that the limits allow" {
  part = each(Part.all)
  rest = each(0, 1, 2, 6)
  allowance = each(1, 5, 100)
  limits = Limits { full_width: 1, rest, window: 20, allowance, max_nudge: 0 }
  pulses = fired(List.filled_by(100, start => click(part, start)), limits)
  expect pulses.count(pulse => pulse.1 < 20) == min(allowance, 19 / (rest + 1) + 1)
}

test "a short tune needs little memory, however long the window" {
  limits = Limits { rest: 0, window: 60_000_000, allowance: 60_000_000 }
  tune = Note { start: 0, length: 999_999, key: 69 }
  expect room_for(numbered([tune]), limits) == 440 and fired([tune], limits).size == 440
}

test "accompaniment that follows the melody shares out the heat that it left" {
  limits = Limits { window: 1_000_000, allowance: 25_000 }
  tune = Note { start: 0, length: 200_000, key: 81 }
  bass = Note { start: 201_000, length: 1_000_000, key: 57, part: :accompaniment }
  expect fired([tune, bass], limits).count(pulse => pulse.0 is :accompaniment) == 220
}
