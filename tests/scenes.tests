// Random scores and rigs.

import random
import sparktowers { Limits, Note, Rig, Side, Supply }

pub data Scene { notes: List<Note>, rig: Rig }

pub type Texture = crowded | sparse | pinned | shrill

pub fn scene(seed: u32, texture: Texture) -> Scene {
  match texture {
    :crowded => crowded_scene(seed)
    :sparse => sparse_scene(seed)
    :pinned => with_pins(crowded_scene(seed), seed)
    :shrill => shrill_scene(seed)
  }
}

// Pins a random share of the notes, often mostly to one tower.
pub fn with_pins(given: Scene, seed: u32) -> Scene {
  var rng = random.new(~seed)
  pinned = rng.float()
  left = rng.float()
  notes = given.notes.map(note => {
    side: Side = if rng.float() < left { :left } else { :right }
    if rng.float() < pinned { Note { ..note, pin: side } } else { note }
  })

  Scene { ..given, notes }
}

// A short score on a cramped rig, where every rule has work to do.
fn crowded_scene(seed: u32) -> Scene {
  var rng = random.new(seed)
  supply = Supply { reserve: 1 + rng.below(400), recharge: 1 + rng.below(100) }
  rig = Rig { left: random_limits(edit rng), right: random_limits(edit rng), supply }

  // A coarse grid makes ties common.
  grid = if rng.below(2) == 0 { 1 } else { 500 }
  notes = List.filled_by(rng.below(24), _ => Note {
    start: rng.below(8000) / grid * grid,
    length: rng.below(8000) / grid * grid,
    key: 60 + rng.below(50),
    velocity: 1 + rng.below(127),
    part: if rng.below(5) < 2 { :melody } else { :accompaniment },
  })

  Scene { notes, rig }
}

fn random_limits(edit rng: random.Rng) -> Limits {
  window = 1 + rng.below(if rng.below(4) == 0 { 100 } else { 4000 })
  Limits {
    full_width: 1 + rng.below(200),
    rest: rng.below(4) * rng.below(80),
    window,
    allowance: 1 + rng.below(window / 4 + 20),
    max_nudge: rng.below(4) * rng.below(300),
    reach: 0.5 + rng.float(),
  }
}

// A few high notes, whose periods are close to the time that a pulse and its rest take.
fn shrill_scene(seed: u32) -> Scene {
  crowded = crowded_scene(seed)
  notes = crowded.notes.first_items(6).map(note => Note { ..note, key: 96 + note.key % 24 })
  Scene { ..crowded, notes }
}

// A few notes that are held for many windows, with heat to spare. Nearly every pulse is fired, so
// nudges pack a window with as many pulses as a tower keeps room for.
fn sparse_scene(seed: u32) -> Scene {
  var rng = random.new(seed)
  window = 500 + rng.below(3000)
  limits = Limits {
    full_width: 20 + rng.below(100),
    rest: rng.below(200),
    window,
    allowance: window / 4 + rng.below(window),
    max_nudge: rng.below(1000),
  }

  notes = List.filled_by(2 + rng.below(3), _ => Note {
    start: rng.below(2) * rng.below(10_000),
    length: 20_000 + rng.below(20_000),
    key: 66 + rng.below(24),
    part: if rng.below(2) == 0 { :melody } else { :accompaniment },
  })

  supply = Supply { recharge: 20 + rng.below(200) }
  Scene { notes, rig: Rig { left: limits, right: limits, supply } }
}
