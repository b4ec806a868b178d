// Which block counts each altered pulse.

import random
import sparktowers { Block, Limits, Note, Player, Rig, SampleRate, Side }
import ./outcome { drops_in, perform }
import ./scenes { Scene, Texture, scene }

// Plays a show to its end, a second at a time.
fn seconds_of(notes: [Note], rig: Rig = Rig {}) -> List<Block> {
  var player = Player(notes, rig), blocks = List<Block>()
  var left = List.filled(48_000, F32(0)), right = List.filled(48_000, F32(0))
  while not player.is_finished() { blocks.push(player.play(edit left, edit right)) }
  expect blocks.sum(block => block.altered) == player.performance.tally().altered()
  blocks
}

test "a crowded chord isn't counted in the silence before it" {
  notes = List.filled(17, Note { start: 10_000_000, length: 500_000, key: 45 })
  expect seconds_of(notes).map(block => block.altered) == List.filled(10, 0) + [825]
}

test "drops that are planned a window ahead aren't counted until they're due" {
  limits = Limits { window: 5_000_000, allowance: 5_000_000 }
  notes = [
    Note { start: 0, length: 1_000_000, key: 45 },
    Note { start: 3_000_000, length: 500_000, key: 120 },
  ]

  blocks = seconds_of(notes, Rig { left: limits, right: limits })
  expect blocks.map(block => block.altered) == [0, 0, 0, 4151]
}

test "a left-out note is counted as it goes by, even after the last spark" {
  notes = List.filled(16, Note { start: 0, length: 1, key: 45 })
    + [Note { start: 0, length: 2_500_000, key: 69 }]

  blocks = seconds_of(notes)
  expect blocks.map(block => block.altered) == [454, 440, 220]
  expect blocks[1..] == [Block { altered: 440 }, Block { altered: 220 }]
}

// After each block, the count so far has every altered spark that has started, every drop that's
// too old to be put off, and no drop that isn't due.
fn expect_timely_counts(given: Scene, sample_rate: SampleRate, edit rng: random.Rng) {
  outcome = perform(given.notes, given.rig)
  grace = Side.all
      .map(side => {
        limits = given.rig.limits(side)
        limits.max_nudge + limits.full_width + limits.rest
      })
      .max()
    else panic("there are two towers")

  starts = outcome.sparks.filter(spark => spark.is_altered()).map(spark => spark.start)
  drops = drops_in(given.notes, outcome.sparks)
  largest = if rng.below(2) == 0 { 2 } else { 1 + rng.below(2000) }
  var player = Player(given.notes, given.rig, sample_rate), counted = 0
  var left = List.filled(largest, F32(0)), right = List.filled(largest, F32(0))
  while not player.is_finished() {
    size = rng.below(largest + 1)
    counted += player.play(edit left[..size], edit right[..size]).altered
    end = player.frame * 1_000_000
    fired = starts.partition_point(start => start * sample_rate < end)
    expect counted <= fired + drops.partition_point(due => due * sample_rate < end)
    expect counted >= fired + drops.partition_point(due => (due + grace) * sample_rate < end)
    expect counted <= player.performance.tally().altered()
  }

  expect counted == starts.size + drops.size and counted == outcome.tally.altered()
}

test "each altered pulse is counted in its own time" (seed: u32) {
  var rng = random.new(seed)
  expect_timely_counts(scene(seed, each(Texture.all)), each(8000, 44_100, 384_000), edit rng)
}

// The towers plan across the silences, and the larger chords have notes that are left out.
test "each altered pulse of big chords between silences is counted in its own time" (seed: u32) {
  var rng = random.new(seed)
  notes = List.filled_by(rng.below(160), _ => Note {
    start: rng.below(3) * 30_000 + rng.below(2) * rng.below(3000),
    length: rng.below(if rng.below(30) == 0 { 80_000 } else { 10_000 }),
    key: 40 + rng.below(70),
    part: if rng.below(2) == 0 { :melody } else { :accompaniment },
  })

  limits = Limits { window: 1 + rng.below(100_000), allowance: 1 + rng.below(3000) }
  rig = Rig { left: limits, right: scene(seed, :crowded).rig.right }
  expect_timely_counts(Scene { notes, rig }, 8000 + rng.below(376_001), edit rng)
}
