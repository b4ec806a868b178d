// Short, crowded scores on cramped rigs, where every rule has work to do.

import random
import sparktowers { Limits, Note, Performance, Rig, Spark, Supply, Tally }

pub data Scene { notes: List<Note>, rig: Rig }

pub fn scene(seed: u32) -> Scene {
  var rng = random.new(seed)
  supply = Supply { reserve: 1 + rng.below(400), recharge: 1 + rng.below(100) }
  rig = Rig { left: random_limits(edit rng), right: random_limits(edit rng), supply }

  // A coarse grid makes ties common.
  grid = if rng.below(2) == 0 { 1 } else { 500 }
  notes = List.filled_by(rng.below(24), _ => Note {
    start: rng.below(8000) / grid * grid,
    length: rng.below(8000) / grid * grid,
    key: 60 + rng.below(50),
    velocity: 1 + rng.below(127),
    part: if rng.below(5) < 2 { :melody } else { :accompaniment },
  })

  Scene { notes, rig }
}

fn random_limits(edit rng: random.Rng) -> Limits {
  window = 1 + rng.below(if rng.below(4) == 0 { 100 } else { 4000 })
  Limits {
    full_width: 1 + rng.below(200),
    rest: rng.below(4) * rng.below(80),
    window,
    allowance: 1 + rng.below(window / 4 + 20),
    max_nudge: rng.below(4) * rng.below(300),
    reach: 0.5 + rng.float(),
  }
}

pub data Outcome { sparks: List<Spark>, tally: Tally }

pub fn perform(notes: [Note], rig: Rig) -> Outcome {
  var performance = Performance(notes, rig), sparks = List<Spark>()
  while performance.next() is some(spark) { sparks.push(spark) }
  Outcome { sparks, tally: performance.tally() }
}
