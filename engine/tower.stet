// Schedules one tower, by fitting its accompaniment into the gaps in its melody.

import ./coil { Burst, Coil }
import ./lookahead { Lookahead }
import ./pulse { Pulse }
import ./rig { Limits, Width }
import ./score { Part }
import ./train { Numbered, of_part }
import ./trains { Trains, fit_the_voices, room_for }

pub type Tower {
  pub readonly coil: Coil,

  // The pulse that `fire_next` will fire.
  pub readonly upcoming: Pulse? = none,

  lookahead: Lookahead,
  accompaniment: Trains,
  accompaniment_dropped: Size = 0,
  pub readonly notes: ProofOnly<List<Numbered>>,
}
  claim @lookahead.limits == @coil.limits and @accompaniment.limits == @coil.limits
  claim @lookahead.notes() == of_part(@notes, :melody)
  claim @accompaniment.notes == of_part(@notes, :accompaniment) and @accompaniment.is_settled()
  claim if @upcoming is some(pulse) { pulse.is_from(@notes, @coil.limits) }

pub fn Tower.new(notes: [Numbered], limits: Limits) -> Tower {
  proved require every part: Part { fit_the_voices(of_part(notes, part)) }

  claim result.coil.limits == limits and result.coil.history().size == 0 and result.notes == notes

  room = room_for(notes, limits)
  var tower = Tower {
    coil: Coil(limits, room),
    lookahead: Lookahead(notes.filter(each => each.note.part is :melody), limits, room),
    accompaniment: Trains(notes.filter(each => each.note.part is :accompaniment), limits),
    notes: proof_only(notes),
  }

  tower.schedule()
  tower
}

// Fires the next pulse, or returns none if the notes are over.
pub fn Tower.fire_next(edit self) -> Pulse? {
  claim never allocates
  claim @coil.limits == old @coil.limits and @notes == old @notes
  claim if result is some(pulse) { pulse.is_from(@notes, @coil.limits) }
  claim @coil.history()
    == if result is some(pulse) {
      (old @coil).history() + [Burst { start: pulse.start, width: pulse.width }]
    } else {
      (old @coil).history()
    }

  pulse = try @upcoming
  @lookahead.move_to(pulse.start)
  @lookahead.record(pulse)
  if @coil.fire(pulse.start, pulse.width) != pulse.width {
    panic("a pulse is only scheduled where the coil has room for it")
  }

  @schedule()
  pulse
}

pub fn Tower.dropped(self, part: Part) -> Size {
  match part {
    :melody => @lookahead.dropped()
    :accompaniment => @accompaniment_dropped
  }
}

fn Tower.schedule(edit self) {
  claim identical(@coil, old @coil) and @notes == old @notes

  @upcoming = @next_accompaniment() else @lookahead.next_melody()
}

// Returns an accompaniment pulse, if one can be fired and rested from before the melody's next.
fn Tower.next_accompaniment(edit self) -> Pulse? {
  claim identical(@coil, old @coil) and @notes == old @notes
  claim if result is some(pulse) { pulse.is_from(@notes, @coil.limits) }

  deadline = @lookahead.next_melody()?.start else Int.max_value()
  while @accompaniment.peek() is some(request) {
    start = max(request.due, @coil.ready)
    if start <= request.latest {
      if start >= deadline { return none }
      @lookahead.move_to(start)
      paced = @accompaniment.paced(request.width, @lookahead.budget())
      if Width.of(min(paced, @lookahead.spare_heat())) is some(width) {
        // It waits until after the melody's pulse, as a narrower one would change the note's tone.
        if start + width + @coil.limits.rest > deadline { return none }
        @accompaniment.advance()
        return Pulse { request, part: :accompaniment, start, width }
      }
    }

    @accompaniment.advance()
    @accompaniment_dropped += 1
  }

  none
}
