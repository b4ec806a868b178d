import ./helpers { ShortNote, notes_from, numbered }
import ./score { Note }
import ./voices { max_voices }

fn requests(notes: [Note]) -> List<Request> {
  var trains = Trains(numbered(notes), Limits {}), found = List<Request>()
  while trains.peek() is some(request) {
    found.push(request)
    trains.advance()
  }

  found
}

test "two notes an octave apart are interleaved" {
  found = requests([
    Note { start: 100, length: 5000, key: 69 },
    Note { start: 0, length: 5000, key: 57, velocity: 64 },
  ])

  expect found.map(each => (each.note, each.due, each.width))
    == [(1, 0, 51), (0, 100, 100), (0, 2372, 100), (1, 4545, 51), (0, 4645, 100)]
}

test "a pulse can wait for the longest nudge, or half its period if that's less" {
  expect requests([Note { start: 0, length: 1, key: 69 }])[0].patience == 600
  expect requests([Note { start: 0, length: 1, key: 93 }])[0].patience == 284
}

test "a full heap is handed to the next chord as the last one ends" {
  notes = List.filled_by(3 * max_voices, i => {
    Note { start: i / max_voices * 9000, length: 9000, key: 70 + i }
  })

  expect requests(notes).size == notes.sum(note => note.pulse_count())
}

test "the heap gives what sorting every pulse does" (drawn: [ShortNote; max_voices]) {
  notes = notes_from(drawn)
  var expected = List<(Int, Size)>()
  for number, note in notes {
    for k in 0..note.pulse_count() {
      expected.push((note.start + k * note.period() / 65_536, number))
    }
  }

  expect requests(notes).map(each => (each.due, each.note)) == expected.sorted()
}
