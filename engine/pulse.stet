import ./rig { Width }
import ./score { Part }
import ./train { Request }

// A request that has been given a place on a tower.
pub data Pulse { request: Request, part: Part, start: Int, width: Width }
