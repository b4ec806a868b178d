// Divides a score between the towers, before it's played.
//
// Each note goes to the tower that would be under less strain while it sounds. The melody is
// divided first, so that the accompaniment has no say in where it goes.

import ./rig { Limits, Rig }
import ./score { Note, Part, ticks_per_micro }
import ./train { Numbered }
import ./voices { max_voices }

pub data Division {
  left: List<Numbered>,
  right: List<Numbered>,

  // The notes that started while both towers' voices for their part were all in use.
  left_out: List<Size>,
}

pub fn divide(notes: [Note], rig: Rig) -> Division {
  claim are_in(result.left, notes) and are_in(result.right, notes)

  var queue = List.filled_by(notes.size, number => Numbered { number, note: notes[number] })
  queue.retain(each => each.note.length > 0)
  queue.sort_by_int(each => each.note.start)

  melody = divide_part(queue, :melody, Diary(rig.left, []), Diary(rig.right, []))
  left = Diary(rig.left, melody.left)
  right = Diary(rig.right, melody.right)
  accompaniment = divide_part(queue, :accompaniment, left, right)
  Division {
    left: melody.left + accompaniment.left,
    right: melody.right + accompaniment.right,
    left_out: (melody.left_out + accompaniment.left_out).sorted(),
  }
}

// Whether each of these is the note at its number in the score.
pub spec fn are_in(held: [Numbered], score: [Note]) -> Bool {
  every each in held { score.get(each.number) == each.note }
}

fn divide_part(queue: [Numbered], part: Part, take left: Diary, take right: Diary) -> Division {
  claim every each in result.left { queue.has(each) }
  claim every each in result.right { queue.has(each) }

  var division = Division { left: [], right: [], left_out: [] }
  for each in queue {
    note = each.note
    if note.part != part { continue }
    left.move_to(note.start)
    right.move_to(note.start)
    fits_left = left.has_voice_for(part)
    fits_right = right.has_voice_for(part)
    if fits_left
        and (not fits_right or is_at_most(left.strain_with(note), right.strain_with(note))) {
      left.sounding.push(note)
      division.left.push(each)
    } else if fits_right {
      right.sounding.push(note)
      division.right.push(each)
    } else {
      division.left_out.push(each.number)
    }
  }

  division
}

// Two strains that are equal can be rounded differently, as their notes are added in another order.
fn is_at_most(strain: F64, other: F64) -> Bool { strain <= other * (1.0 + 1e-10) }

// What one tower has to play, as seen from a moment that moves forward through the score.
type Diary {
  limits: Limits,
  sounding: List<Note>,

  // Notes that the tower was given beforehand, in order. The first `started` have started.
  booked: List<Note>,
  started: Size,
}

fn Diary.new(limits: Limits, booked: [Numbered]) -> Diary {
  Diary { limits, sounding: [], booked: booked.map(each => each.note), started: 0 }
}

fn Diary.move_to(edit self, now: Int) {
  while @booked.get(@started) is some(note) and note.start <= now {
    @sounding.push(note)
    @started += 1
  }

  @sounding.retain(note => note.end() > now)
}

fn Diary.has_voice_for(self, part: Part) -> Bool {
  @sounding.count(note => note.part == part) < max_voices
}

// The tower's strain if it took the note, added up over the note's length.
fn Diary.strain_with(self, note: Note) -> F64 {
  var total = @strain_during(note, note)
  for other in @sounding { total += @strain_during(other, note) }
  for other in @booked[@started..] {
    if other.start >= note.end() { break }
    total += @strain_during(other, note)
  }

  total
}

// A note's strain is its share of the tower's time or of its allowance, whichever is larger.
fn Diary.strain_during(self, note: Note, during: Note) -> F64 {
  width = @limits.width_for(note.velocity)
  time_taken = F64(width + @limits.rest)
  time_to_cool = F64(width * @limits.window) / F64(@limits.allowance)
  overlap = min(note.end(), during.end()) - max(note.start, during.start)
  pulses = F64(overlap * ticks_per_micro) / F64(note.period())
  pulses * max(time_taken, time_to_cool)
}
