import ./score { Key, Micros }

fn note(part: Part, start: Micros, key: Key = 60) -> Note {
  Note { start, length: 100_000, key, part }
}

fn sides(notes: [Note], rig: Rig = Rig {}) -> Text {
  division = divide(notes, rig)
  var text = ""
  for number in 0..notes.size {
    if division.left.any(each => each.number == number) { text.add("L") }
    if division.right.any(each => each.number == number) { text.add("R") }
    if division.left_out.any(each => each.number == number) { text.add("-") }
  }

  text
}

fn left_out(notes: [Note]) -> List<Size> { divide(notes, Rig {}).left_out.map(each => each.number) }

test "a lone melody stays on the left, and two at once take a tower each" {
  expect sides([note(:melody, 200_000), note(:melody, 0), note(:melody, 100_000)]) == "LLL"
  expect sides([note(:melody, 0), note(:melody, 50_000)]) == "LR"
}

test "accompaniment keeps clear of a melody that starts after it" {
  expect sides([note(:accompaniment, 0), note(:melody, 90_000)]) == "RL"
  expect sides([note(:accompaniment, 0), note(:melody, 100_000)]) == "LL"
}

test "a low chord shares one tower, away from a high melody" {
  chord = [48, 52, 55].map(key => note(:accompaniment, 0, key))
  expect sides(chord + [note(:melody, 0, 84)]) == "RRRL"
}

test "the melody goes to the tower with more heat to spare" {
  expect sides([note(:melody, 0)], Rig { left: Limits { allowance: 1000 } }) == "R"
}

test "a note goes to the tower with more time to spare, if heat is plentiful" {
  slow = Limits { rest: 400, allowance: 50_000 }
  expect sides([note(:melody, 0)], Rig { left: slow, right: Limits { allowance: 25_000 } }) == "R"
}

test "the left wins a tie, in whatever order the towers were given their notes" {
  expect sides([60, 69, 69, 60, 60].map(key => note(:melody, 0, key))) == "LRLRL"
}

test "a seventeenth note of a part is left out, and takes nothing from the other part" {
  notes = List.filled(17, note(:accompaniment, 0)) + List.filled(16, note(:melody, 0))
  expect left_out(notes) == [16]
  expect left_out(notes + [note(:melody, 99_999), note(:melody, 100_000)]) == [16, 33]
}

test "a note of no length takes no voice" {
  silent = Note { start: 0, length: 0, key: 60 }
  expect left_out(List.filled(16, note(:melody, 0)) + [silent]) == []
}

fn pinned(pin: Side, part: Part, start: Micros, key: Key = 60) -> Note {
  Note { ..note(part, start, key), pin }
}

test "a pinned note goes to its tower, however strained that is" {
  weak = Limits { allowance: 1 }
  expect sides(List.filled(3, pinned(:left, each(Part.all), 0)), Rig { left: weak }) == "LLL"
  expect sides(List.filled(3, pinned(:right, each(Part.all), 0)), Rig { right: weak }) == "RRR"
}

test "a ninth note of a part on one tower is left out, until one of the eight ends" {
  notes =
    List.filled(9, pinned(:right, :accompaniment, 0)) + List.filled(8, pinned(:right, :melody, 0))
  later = [pinned(:right, :melody, 99_999), pinned(:right, :melody, 100_000)]
  expect sides(notes + later) == "RRRRRRRR-" + "RRRRRRRR" + "-R"
}

test "no voice is saved for a pinned note" {
  rig = Rig { right: Limits { allowance: 1 } }
  free = List.filled(8, note(:melody, 0))
  expect sides(free + [pinned(:left, :melody, 0)], rig) == "LLLLLLLL-"
  expect sides([pinned(:left, :melody, 1)] + free, rig) == "-LLLLLLLL"
  expect sides([pinned(:left, :melody, 0)] + free, rig) == "LLLLLLLLR"
}

test "a free note avoids a pinned one that starts with it or during it" {
  part = each(Part.all)
  expect sides([note(part, 0), pinned(:left, part, each(0, 99_999))]) == "RL"
  expect sides([note(part, 0), pinned(:left, part, 100_000)]) == "LL"
  expect sides([note(part, 0), Note { ..pinned(:left, part, 1), length: 0 }]) == "L"
}

test "free accompaniment avoids pinned melody, and free melody ignores pinned accompaniment" {
  start = each(0, 50_000, 90_000)
  expect sides([note(:accompaniment, 50_000), pinned(:left, :melody, start)]) == "RL"
  expect sides([note(:melody, 50_000), pinned(:left, :accompaniment, start)]) == "LL"
}

test "a pinned note counts until it's left out" {
  // The ninth note is the only strain on the left once the first eight have ended.
  eight = List.filled(8, Note { start: 0, length: 20, key: 0, pin: :left })
  ninth = pinned(:left, :melody, 10, 100)
  other = pinned(:right, :melody, 0)
  expect sides(eight + [ninth, other, note(:melody, 20)]) == "LLLLLLLL-RL"
  expect sides(eight + [ninth, other, note(:accompaniment, 5)]) == "LLLLLLLL-RL"

  later = eight.map(note => Note { ..note, start: 5 })
  expect sides(later + [ninth, other, note(:melody, 0)]) == "LLLLLLLL-RR"
}
