// Divides a score between the towers, before it's played.
//
// A pinned note goes to its tower, and a free one to the tower that would be under less strain
// while it sounds. The melody is divided first, so that the accompaniment has no say in where it
// goes.

part proofs/division

import ./numbering {
  Numbered, are_in, keep_their_pins, numbered, numbered_part, of_part, unnumbered,
}
import ./rig { Limits, Rig, Side }
import ./score { Note, Part, Time, pulses_before, pulses_in, pulses_in_part, ticks_per_micro }
import ./voices { fit_the_voices, max_voices }

pub data Division {
  left: List<Numbered>,
  right: List<Numbered>,

  // The notes that started while no tower that they could play on had a voice for their part.
  left_out: List<Numbered>,
}

pub spec fn Division.all(self) -> [Numbered] { @left + @right + @left_out }
pub spec fn Division.notes(self) -> [Note] { unnumbered(@all()) }

// Whether it has each of these notes that sounds just once, and each tower can play those it has.
pub spec fn Division.shares_out(self, part: [Numbered]) -> Bool {
  is_permutation(@all(), part.filter(each => each.note.length > 0))
    and fit_the_voices(@left)
    and fit_the_voices(@right)
    and keep_their_pins(@left, :left)
    and keep_their_pins(@right, :right)
}

pub fn divide(notes: [Note], rig: Rig) -> Division {
  claim are_in(result.left, notes) and are_in(result.right, notes)
  claim keep_their_pins(result.left, :left) and keep_their_pins(result.right, :right)
  claim pulses_in(result.notes()) == pulses_in(notes)
  claim pulses_in_part(result.notes(), :accompaniment) == pulses_in_part(notes, :accompaniment)
  claim every time: Time {
    pulses_before(result.notes(), time) == pulses_before(notes, time)
  }

  spec alone = divide_melody(numbered_part(notes, :melody), rig)
  claim of_part(result.left, :melody) == alone.left
    and of_part(result.right, :melody) == alone.right
  claim every part: Part {
    fit_the_voices(of_part(result.left, part)) and fit_the_voices(of_part(result.right, part))
  }

  melody = divide_melody(numbered_part(notes, :melody), rig)
  accompaniment = divide_part(numbered_part(notes, :accompaniment), :accompaniment, rig, melody)
  spec parts = (melody, accompaniment)
  whole = Division {
    left: melody.left + accompaniment.left,
    right: melody.right + accompaniment.right,
    left_out: (melody.left_out + accompaniment.left_out).sorted_by(each => each.number),
  }

  proof parts_make_the_whole(notes, parts.0, parts.1, whole)
  proof has_every_pulse(whole, numbered(notes))
  whole
}

pub fn divide_melody(take melody: List<Numbered>, rig: Rig) -> Division {
  proved require every each in melody { each.note.part is :melody }

  claim result.shares_out(old melody)

  divide_part(melody, :melody, rig, Division { left: [], right: [], left_out: [] })
}

// Divides one part's notes, around those that the towers have been given already.
fn divide_part(take notes: List<Numbered>, part: Part, rig: Rig, booked: Division) -> Division {
  proved require every each in notes { each.note.part == part }

  claim result.shares_out(old notes)

  queue = queue_of(notes)
  var left = Diary(rig, :left, part, booked.left), right = Diary(rig, :right, part, booked.right)
  var left_out = List<Numbered>()
  for at, each in queue {
    invariant is_permutation(left.given + right.given + left_out, queue[..at])
    invariant left.now == right.now == if at == 0 { 0 } else { queue[at - 1].note.start }

    note = each.note
    left.move_to(note.start)
    right.move_to(note.start)
    match side_for(note, left, right, queue[at + 1..]) {
      :left => left.give(each)
      :right => right.give(each)
      none => left_out.push(each)
    }
  }

  Division { left: left.given, right: right.given, left_out }
}

// The notes that sound, in order of their starts.
fn queue_of(take notes: List<Numbered>) -> List<Numbered> {
  claim is_permutation(result, (old notes).filter(each => each.note.length > 0))
  claim every at in 1..result.size { result[at - 1].note.start <= result[at].note.start }

  notes.retain(each => each.note.length > 0)
  notes.sort_by_int(each => each.note.start)
  notes
}

// The tower that gets a note, or none if it's left out.
fn side_for(note: Note, left: Diary, right: Diary, waiting: [Numbered]) -> Side? {
  claim if result is some(side) {
    if side is :left { left.can_take(note) } else { right.can_take(note) }
  }

  match (left.can_take(note), right.can_take(note)) {
    (false, false) => none
    (true, false) => :left
    (false, true) => :right
    (true, true) => {
      is_easier = is_at_most(left.strain_with(note, waiting), right.strain_with(note, waiting))
      if is_easier { :left } else { :right }
    }
  }
}

// Two strains that are equal can be rounded differently, as their notes are added in another order.
fn is_at_most(strain: F64, other: F64) -> Bool { strain <= other * (1.0 + 1e-10) }

// What one tower has to play, as seen from a moment that moves forward through the score.
type Diary {
  side: Side,
  limits: Limits,
  sounding: List<Note> = [],

  // Notes that the tower was given beforehand, in order. The first `started` have started.
  booked: List<Note>,
  started: Size = 0,

  // The part that's being divided, and those of its notes that the tower has been given.
  part: Part,
  given: List<Numbered> = [],
  now: ProofOnly<Int> = proof_only(0),
}
  claim fit_the_voices(@given) and keep_their_pins(@given, @side)

  // From now on, none of those is missing from `sounding`.
  claim every time: Int {
    if time >= @now {
      @given.count(each => time < each.note.end())
        <= @sounding.count(note => note.part == @part and time < note.end())
    }
  }

fn Diary.new(rig: Rig, side: Side, part: Part, booked: [Numbered]) -> Diary {
  Diary { side, limits: rig.limits(side), booked: booked.map(each => each.note), part }
}

fn Diary.move_to(edit self, now: Int) {
  proved require @now <= now

  claim @now == now

  while @booked.get(@started) is some(note) and note.start <= now {
    @sounding.push(note)
    @started += 1
  }

  @sounding.retain(note => note.end() > now)
  @now = proof_only(now)
}

fn Diary.can_take(self, note: Note) -> Bool {
  note.can_play_on(@side) and @sounding.count(other => other.part == @part) < max_voices
}

fn Diary.give(edit self, new: Numbered) {
  proved require @can_take(new.note) and new.note.part == @part and new.note.start == @now

  claim @given == old @given + [new]

  @sounding.push(new.note)
  @given.push(new)
}

// The tower's strain if it took the note, added up over the note's length. Of the part's notes that
// are waiting their turn, in order, it counts those that are pinned to the tower.
fn Diary.strain_with(self, note: Note, waiting: [Numbered]) -> F64 {
  var total = @strain_during(note, note)
  for other in @sounding { total += @strain_during(other, note) }
  for other in @booked[@started..] {
    if other.start >= note.end() { break }
    total += @strain_during(other, note)
  }

  for other in waiting {
    if other.note.start >= note.end() { break }
    if other.note.pin == @side { total += @strain_during(other.note, note) }
  }

  total
}

// A note's strain is its share of the tower's time or of its allowance, whichever is larger.
fn Diary.strain_during(self, note: Note, during: Note) -> F64 {
  width = note.width_on(@limits)
  time_taken = F64(width + @limits.rest)
  time_to_cool = F64(width * @limits.window) / F64(@limits.allowance)
  overlap = min(note.end(), during.end()) - max(note.start, during.start)
  pulses = F64(overlap * ticks_per_micro) / F64(note.period())
  pulses * max(time_taken, time_to_cool)
}
