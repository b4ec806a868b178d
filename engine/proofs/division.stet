// Why no tower gets too many notes, and no pulse is lost in dividing them.

part of division

proof fn takes_a_free_voice(diary: Diary, held: [Numbered], new: Numbered) {
  require fit_the_voices(held),
    diary.has_voice_for(new.note.part),
    diary.knows_of(held, new.note.part, new.note.start)

  claim fit_the_voices(held + [new])
}

proof fn parts_come_apart(melody: [Numbered], accompaniment: [Numbered]) {
  require every each in melody { each.note.part is :melody }
  require every each in accompaniment { each.note.part is :accompaniment }

  claim of_part(melody + accompaniment, :melody) == melody
  claim of_part(melody + accompaniment, :accompaniment) == accompaniment
}

proof fn parts_make_the_score(notes: [Note], time: Time) {
  require notes.size <= 1 << 56

  claim pulses_before(notes, time)
    == pulses_before(unnumbered(of_part(numbered(notes), :melody)), time)
      + pulses_before(unnumbered(of_part(numbered(notes), :accompaniment)), time)

  prove unnumbered(numbered(notes)) == notes
}

proof fn parts_make_the_whole(first: Division, second: Division, whole: Division, time: Time) {
  require whole.left == first.left + second.left, whole.right == first.right + second.right
  require is_permutation(whole.left_out, first.left_out + second.left_out)

  claim pulses_before(whole.notes(), time)
    == pulses_before(first.notes(), time) + pulses_before(second.notes(), time)
}

proof fn only_one_is_accompaniment(first: Division, second: Division, whole: Division) {
  require whole.left == first.left + second.left, whole.right == first.right + second.right
  require is_permutation(whole.left_out, first.left_out + second.left_out)
  require first.is_all(:melody), second.is_all(:accompaniment)

  claim pulses_in_part(whole.notes(), :accompaniment) == pulses_in(second.notes())

  prove is_permutation(whole.notes(), first.notes() + second.notes())
  prove every note in first.notes() { note.part is :melody }
  prove every note in second.notes() { note.part is :accompaniment }
  prove pulses_in_part(first.notes(), :accompaniment) == 0
  prove pulses_in_part(second.notes(), :accompaniment) == pulses_in(second.notes())
}

// Each count of a division's pulses is the sum of its three lists' counts.
pub proof fn lists_add_up(division: Division) {
  spec all = division.notes()
  spec left = unnumbered(division.left)
  spec right = unnumbered(division.right)
  spec left_out = unnumbered(division.left_out)

  claim pulses_in(left) >= 0 and pulses_in(right) >= 0 and pulses_in(left_out) >= 0
  claim pulses_in(all) == pulses_in(left) + pulses_in(right) + pulses_in(left_out)
  claim every part: Part {
    pulses_in_part(all, part)
      == pulses_in_part(left, part) + pulses_in_part(right, part) + pulses_in_part(left_out, part)
  }

  claim every time: Time {
    pulses_before(all, time)
      == pulses_before(left, time) + pulses_before(right, time) + pulses_before(left_out, time)
  }

  prove all == left + right + left_out
}

spec fn Division.is_all(self, part: Part) -> Bool {
  (every each in @left { each.note.part == part })
    and (every each in @right { each.note.part == part })
    and every each in @left_out { each.note.part == part }
}
