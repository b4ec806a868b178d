import ./coil { Burst, last_start }
import ./numbering { Numbered }
import ./rig { Limits, Width }
import ./score { Part, last_time }
import ./train { Request }

// A request that has been given a place on a tower.
pub data Pulse { request: Request, part: Part, start: Int, width: Width }

pub spec fn Pulse.burst(self) -> Burst { Burst { start: @start, width: @width } }
pub spec fn bursts_of(pulses: [Pulse]) -> [Burst] { pulses.map(pulse => pulse.burst()) }

pub spec fn are_in_turn(pulses: [Pulse]) -> Bool {
  every later in 0..pulses.size {
    every earlier in 0..later {
      pulses[earlier].request.turn() <= pulses[later].request.turn()
    }
  }
}

// 1 if there's a pulse and it's due in this stretch of time, and 0 if not.
pub spec fn due_between(pulse: Pulse?, from: Int, to: Int) -> Int {
  Int(pulse is some(given) and from <= given.request.due < to)
}

// Whether the pulse is no later or wider than its request allows.
pub spec fn Pulse.suits_its_request(self, rest: Int) -> Bool {
  @request.due <= @start <= @request.due + @request.patience
    and @width <= @request.width
    and (@start == @request.due or @start + @width + rest <= @request.due + @request.until_next)
}

// Whether one of these notes asked for the pulse, and it suits that request.
pub spec fn Pulse.is_from(self, notes: [Numbered], limits: Limits) -> Bool {
  opaque

  claim if result {
    0 <= @start <= last_start
      and 0 <= @request.due < last_time
      and @request.due <= @start <= @request.due + limits.max_nudge
      and any each in notes { each.note.part == @part }
  }

  @suits_its_request(limits.rest)
    and any each in notes { each.note.part == @part and @request.is_from(each, limits) }
}
