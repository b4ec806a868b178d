// Divides a score between the towers, before it's played.
//
// A pinned note goes to its tower, and a free one to the tower that would be under less strain
// while it sounds. The melody is divided first, so that the accompaniment has no say in where it
// goes.

part proofs/division

import ./numbering {
  Numbered, are_in, keep_their_pins, numbered, numbered_part, of_part, unnumbered,
}
import ./rig { Limits, Rig, Side }
import ./score { Note, Part, Time, pulses_before, pulses_in, pulses_in_part, ticks_per_micro }
import ./voices { fit_the_voices, max_voices }

pub data Division {
  left: List<Numbered>,
  right: List<Numbered>,

  // The notes that started while no tower that they could play on had a voice for their part.
  left_out: List<Numbered>,
}

pub spec fn Division.notes(self) -> [Note] { unnumbered(@left + @right + @left_out) }

pub fn divide(notes: [Note], rig: Rig) -> Division {
  claim are_in(result.left, notes) and are_in(result.right, notes)
  claim keep_their_pins(result.left, :left) and keep_their_pins(result.right, :right)
  claim pulses_in(result.notes()) == pulses_in(notes)
  claim pulses_in_part(result.notes(), :accompaniment) == pulses_in_part(notes, :accompaniment)
  claim every time: Time {
    pulses_before(result.notes(), time) == pulses_before(notes, time)
  }

  spec alone = divide_melody(numbered_part(notes, :melody), rig)
  claim of_part(result.left, :melody) == alone.left
    and of_part(result.right, :melody) == alone.right
  claim every part: Part {
    fit_the_voices(of_part(result.left, part)) and fit_the_voices(of_part(result.right, part))
  }

  melody = divide_melody(numbered_part(notes, :melody), rig)
  left = Diary(rig, :left, melody.left)
  right = Diary(rig, :right, melody.right)
  accompaniment =
    divide_part(queue_of(numbered_part(notes, :accompaniment)), :accompaniment, left, right)
  prove pulses_in(notes) == pulses_in_part(notes, :melody) + pulses_in_part(notes, :accompaniment)
  proof parts_come_apart(melody.left, accompaniment.left)
  proof parts_come_apart(melody.right, accompaniment.right)

  // Adding up each list in turn keeps the proof short.
  proof {
    prove pulses_in(unnumbered(melody.left_out + accompaniment.left_out))
      == pulses_in(unnumbered(melody.left_out)) + pulses_in(unnumbered(accompaniment.left_out))
    prove pulses_in(unnumbered(melody.left + accompaniment.left))
      == pulses_in(unnumbered(melody.left)) + pulses_in(unnumbered(accompaniment.left))
    prove pulses_in(unnumbered(melody.right + accompaniment.right))
      == pulses_in(unnumbered(melody.right)) + pulses_in(unnumbered(accompaniment.right))
    prove pulses_in(melody.notes()) == pulses_in_part(notes, :melody)
    prove pulses_in(accompaniment.notes()) == pulses_in_part(notes, :accompaniment)
  }

  spec parts = (melody, accompaniment)
  whole = Division {
    left: melody.left + accompaniment.left,
    right: melody.right + accompaniment.right,
    left_out: (melody.left_out + accompaniment.left_out).sorted_by(each => each.number),
  }

  prove every time: Time {
    pulses_before(whole.notes(), time) == pulses_before(notes, time)
  } by {
    parts_make_the_score(notes, time)
    parts_make_the_whole(parts.0, parts.1, whole, time)
  }

  proof only_one_is_accompaniment(parts.0, parts.1, whole)
  whole
}

pub fn divide_melody(take melody: List<Numbered>, rig: Rig) -> Division {
  proved require every each in melody { each.note.part is :melody }

  claim fit_the_voices(result.left) and fit_the_voices(result.right)
  claim keep_their_pins(result.left, :left) and keep_their_pins(result.right, :right)
  claim pulses_in(result.notes()) == pulses_in(unnumbered(old melody))
  claim every time: Time {
    pulses_before(result.notes(), time) == pulses_before(unnumbered(old melody), time)
  }

  claim every each in result.left { (old melody).has(each) }
  claim every each in result.right { (old melody).has(each) }
  claim every each in result.left_out { (old melody).has(each) }

  divide_part(queue_of(melody), :melody, Diary(rig, :left, []), Diary(rig, :right, []))
}

// The notes that sound, in order of their starts.
fn queue_of(take notes: List<Numbered>) -> List<Numbered> {
  claim every at in 1..result.size { result[at - 1].note.start <= result[at].note.start }
  claim every each in result { (old notes).has(each) }
  claim pulses_in(unnumbered(result)) == pulses_in(unnumbered(old notes))
  claim every time: Time {
    pulses_before(unnumbered(result), time) == pulses_before(unnumbered(old notes), time)
  }

  notes.retain(each => each.note.length > 0)
  notes.sort_by_int(each => each.note.start)
  notes
}

spec fn is_queue(queue: [Numbered], part: Part) -> Bool {
  (every each in queue { each.note.part == part })
    and every at in 1..queue.size { queue[at - 1].note.start <= queue[at].note.start }
}

fn divide_part(queue: [Numbered], part: Part, take left: Diary, take right: Diary) -> Division {
  proved require is_queue(queue, part)

  claim fit_the_voices(result.left) and fit_the_voices(result.right)
  claim keep_their_pins(result.left, :left) and keep_their_pins(result.right, :right)
  claim pulses_in(result.notes()) == pulses_in(unnumbered(queue))
  claim every time: Time {
    pulses_before(result.notes(), time) == pulses_before(unnumbered(queue), time)
  }

  claim every each in result.left { queue.has(each) }
  claim every each in result.right { queue.has(each) }
  claim every each in result.left_out { queue.has(each) }

  var division = Division { left: [], right: [], left_out: [] }
  for at, each in queue {
    spec now = if at == 0 { 0 } else { queue[at - 1].note.start }

    invariant pulses_in(division.notes()) == pulses_in(unnumbered(queue[..at]))
    invariant every time: Time {
      pulses_before(division.notes(), time) == pulses_before(unnumbered(queue[..at]), time)
    }

    invariant every held in division.left { queue.has(held) }
    invariant every held in division.right { queue.has(held) }
    invariant every held in division.left_out { queue.has(held) }
    invariant fit_the_voices(division.left) and fit_the_voices(division.right)
    invariant keep_their_pins(division.left, :left) and keep_their_pins(division.right, :right)
    invariant left.knows_of(division.left, part, now) and right.knows_of(division.right, part, now)

    note = each.note
    left.move_to(note.start)
    right.move_to(note.start)
    fits_left = note.can_play_on(:left) and left.has_voice_for(part)
    fits_right = note.can_play_on(:right) and right.has_voice_for(part)
    waiting = queue[at + 1..]
    if fits_left
        and (not fits_right
          or is_at_most(left.strain_with(note, waiting), right.strain_with(note, waiting))) {
      proof takes_a_free_voice(left, division.left, each)
      left.sounding.push(note)
      division.left.push(each)
    } else if fits_right {
      proof takes_a_free_voice(right, division.right, each)
      right.sounding.push(note)
      division.right.push(each)
    } else {
      division.left_out.push(each)
    }
  }

  division
}

// Two strains that are equal can be rounded differently, as their notes are added in another order.
fn is_at_most(strain: F64, other: F64) -> Bool { strain <= other * (1.0 + 1e-10) }

// What one tower has to play, as seen from a moment that moves forward through the score.
type Diary {
  side: Side,
  limits: Limits,
  sounding: List<Note>,

  // Notes that the tower was given beforehand, in order. The first `started` have started.
  booked: List<Note>,
  started: Size,
}

fn Diary.new(rig: Rig, side: Side, booked: [Numbered]) -> Diary {
  Diary {
    side,
    limits: rig.limits(side),
    sounding: [],
    booked: booked.map(each => each.note),
    started: 0,
  }
}

fn Diary.move_to(edit self, now: Int) {
  claim every part: Part {
    every time: Int {
      if time >= now { @voices_at(part, time) >= (old self).voices_at(part, time) }
    }
  }

  while @booked.get(@started) is some(note) and note.start <= now {
    @sounding.push(note)
    @started += 1
  }

  @sounding.retain(note => note.end() > now)
}

fn Diary.has_voice_for(self, part: Part) -> Bool {
  @sounding.count(note => note.part == part) < max_voices
}

// The tower's strain if it took the note, added up over the note's length. Of the part's notes that
// are waiting their turn, in order, it counts those that are pinned to the tower.
fn Diary.strain_with(self, note: Note, waiting: [Numbered]) -> F64 {
  var total = @strain_during(note, note)
  for other in @sounding { total += @strain_during(other, note) }
  for other in @booked[@started..] {
    if other.start >= note.end() { break }
    total += @strain_during(other, note)
  }

  for other in waiting {
    if other.note.start >= note.end() { break }
    if other.note.pin == @side { total += @strain_during(other.note, note) }
  }

  total
}

// A note's strain is its share of the tower's time or of its allowance, whichever is larger.
fn Diary.strain_during(self, note: Note, during: Note) -> F64 {
  width = note.width_on(@limits)
  time_taken = F64(width + @limits.rest)
  time_to_cool = F64(width * @limits.window) / F64(@limits.allowance)
  overlap = min(note.end(), during.end()) - max(note.start, during.start)
  pulses = F64(overlap * ticks_per_micro) / F64(note.period())
  pulses * max(time_taken, time_to_cool)
}

spec fn Diary.voices_at(self, part: Part, time: Int) -> Int {
  @sounding.count(note => note.part == part and time < note.end())
}

// Whether the diary has as many notes sounding as the tower does, from now on.
spec fn Diary.knows_of(self, held: [Numbered], part: Part, now: Int) -> Bool {
  every time: Int {
    if time >= now {
      held.count(each => time < each.note.end()) <= @voices_at(part, time)
    }
  }
}
