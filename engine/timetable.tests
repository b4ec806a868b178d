import ./helpers { Short, ShortNote, notes_from }
import ./score { last_time, year }

test "a pulse is counted from the microsecond after it's due" {
  var timetable = Timetable([Note { start: 100, length: 5000, key: 69 }])
  expect [0, 100, 101, 2372, 2373, 4646, last_time].map(now => timetable.move_to(now))
    == [0, 0, 1, 1, 2, 3, 3]
}

test "the latest and longest note is counted in one step" {
  note = Note { start: year, length: year, key: 127 }
  var timetable = Timetable([note])
  expect timetable.move_to(year) == 0 and timetable.move_to(last_time) == note.pulse_count()
}

test "the count is what listing every pulse gives" (drawn: List<ShortNote>, times: List<Short>) {
  notes = notes_from(drawn)
  dues = notes.flat_map(note => {
    List.filled_by(note.pulse_count(), beat => note.start + beat * note.period() / 65_536)
  })

  var timetable = Timetable(notes)
  for now in times.sorted() {
    expect timetable.move_to(now) == dues.count(due => due < now)
  }

  expect timetable.move_to(40_000) == dues.size
}
