import ./rig { Limits, Width }
import ./score { Part }
import ./train { Numbered, Request }

// A request that has been given a place on a tower.
pub data Pulse { request: Request, part: Part, start: Int, width: Width }

// Whether one of these notes asked for the pulse, and it's no later or wider than that allows.
pub spec fn Pulse.is_from(self, notes: [Numbered], limits: Limits) -> Bool {
  opaque

  @request.due <= @start <= @request.latest
    and @width <= @request.width
    and any each in notes { each.note.part == @part and @request.is_from(each, limits) }
}
