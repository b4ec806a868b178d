// Why no pulse is lost in dividing a score, and each tower's two parts can be told apart again.

part of division

proof fn parts_make_the_whole(
  notes: [Note],
  melody: Division,
  accompaniment: Division,
  whole: Division,
) {
  require notes.size <= 1 << 56

  spec all = numbered(notes)

  require melody.shares_out(of_part(all, :melody))
  require accompaniment.shares_out(of_part(all, :accompaniment))
  require whole.left == melody.left + accompaniment.left
  require whole.right == melody.right + accompaniment.right
  require is_permutation(whole.left_out, melody.left_out + accompaniment.left_out)

  claim is_permutation(whole.all(), all.filter(each => each.note.length > 0))
  claim are_in(whole.left, notes) and are_in(whole.right, notes)
  claim of_part(whole.left, :melody) == melody.left
    and of_part(whole.right, :melody) == melody.right
  claim of_part(whole.left, :accompaniment) == accompaniment.left
    and of_part(whole.right, :accompaniment) == accompaniment.right

  prove is_permutation(whole.all(), melody.all() + accompaniment.all())
  prove every each in melody.all() { each.note.part is :melody and all.has(each) }
  prove every each in accompaniment.all() { each.note.part is :accompaniment and all.has(each) }
  parts_come_apart(melody.left, accompaniment.left)
  parts_come_apart(melody.right, accompaniment.right)
}

// Neither the order of notes nor those of no length make any difference to their pulses.
proof fn has_every_pulse(division: Division, notes: [Numbered]) {
  spec kept = notes.filter(each => each.note.length > 0)

  require is_permutation(division.all(), kept)

  spec held = division.notes()
  spec score = unnumbered(notes)
  claim pulses_in(held) == pulses_in(score)
  claim every part: Part { pulses_in_part(held, part) == pulses_in_part(score, part) }
  claim every time: Time { pulses_before(held, time) == pulses_before(score, time) }

  // Counting is easier once the numbers are out of the way.
  prove is_permutation(held, unnumbered(kept))
  prove unnumbered(kept) == score.filter(note => note.length > 0)
  prove every part: Part { pulses_in_part(held, part) == pulses_in_part(score, part) } by {
    count_the_same(held, score, part, 0)
  }

  prove every time: Time { pulses_before(held, time) == pulses_before(score, time) } by {
    count_the_same(held, score, :melody, time)
  }
}

proof fn count_the_same(held: [Note], score: [Note], part: Part, time: Time) {
  spec kept = score.filter(note => note.length > 0)

  require is_permutation(held, kept)

  claim pulses_in(held) == pulses_in(kept) == pulses_in(score)
  claim pulses_in_part(held, part) == pulses_in_part(kept, part) == pulses_in_part(score, part)
  claim pulses_before(held, time) == pulses_before(kept, time) == pulses_before(score, time)
}

proof fn parts_come_apart(melody: [Numbered], accompaniment: [Numbered]) {
  require every each in melody { each.note.part is :melody }
  require every each in accompaniment { each.note.part is :accompaniment }

  claim of_part(melody + accompaniment, :melody) == melody
  claim of_part(melody + accompaniment, :accompaniment) == accompaniment
}

// Each count of a division's pulses is the sum of its three lists' counts.
pub proof fn lists_add_up(division: Division) {
  spec all = division.notes()
  spec left = unnumbered(division.left)
  spec right = unnumbered(division.right)
  spec left_out = unnumbered(division.left_out)

  claim 0 <= pulses_in(unnumbered(of_part(division.left, :melody))) <= pulses_in(left)
  claim 0 <= pulses_in(unnumbered(of_part(division.right, :melody))) <= pulses_in(right)
  claim pulses_in(left_out) >= 0
  claim pulses_in(all) == pulses_in(left) + pulses_in(right) + pulses_in(left_out)
  claim every part: Part {
    pulses_in_part(all, part)
      == pulses_in_part(left, part) + pulses_in_part(right, part) + pulses_in_part(left_out, part)
  }

  claim every time: Time {
    pulses_before(all, time)
      == pulses_before(left, time) + pulses_before(right, time) + pulses_before(left_out, time)
  }

  prove all == left + right + left_out
}
