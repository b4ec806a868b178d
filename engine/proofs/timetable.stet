// Why setting aside the notes that are over doesn't change the count.

part of timetable

proof fn fit_in_a_count(notes: [Note], count: Size, time: Time) {
  require count <= notes.size

  claim pulses_before(notes[..count], time) <= pulses_in(notes)
}

// Swapping two of the first notes doesn't change what those ask for.
proof fn ask_the_same(before: [Note], after: [Note], first: Size, last: Size, time: Time) {
  require first <= last < before.size
  require after == before.with_item_at(first, before[last]).with_item_at(last, before[first])

  claim pulses_before(after[..last + 1], time) == pulses_before(before[..last + 1], time)

  prove after[..last + 1]
    == before[..last + 1].with_item_at(first, before[last]).with_item_at(last, before[first])
}

proof fn only_the_started_ask(notes: [Note], started: Size, score: [Note], time: Time) {
  require started <= notes.size, is_permutation(notes, score)
  require every note in notes[started..] { time <= note.start }

  claim pulses_before(score, time) == pulses_before(notes[..started], time)
}
