// Which block counts each altered pulse.

import sparktowers { Block, Limits, Note, Player, Rig }

// Plays a show to its end, a second at a time.
fn seconds_of(notes: [Note], rig: Rig = Rig {}) -> List<Block> {
  var player = Player(notes, rig), blocks = List<Block>()
  var left = List.filled(48_000, F32(0)), right = List.filled(48_000, F32(0))
  while not player.is_finished() { blocks.push(player.play(edit left, edit right)) }
  expect blocks.sum(block => block.altered) == player.performance.tally().altered()
  blocks
}

test "a crowded chord isn't counted in the silence before it" {
  notes = List.filled(17, Note { start: 10_000_000, length: 500_000, key: 45 })
  expect seconds_of(notes).map(block => block.altered) == List.filled(10, 0) + [825]
}

test "drops that are planned a window ahead aren't counted until they're due" {
  limits = Limits { window: 5_000_000, allowance: 5_000_000 }
  notes = [
    Note { start: 0, length: 1_000_000, key: 45 },
    Note { start: 3_000_000, length: 500_000, key: 120 },
  ]

  blocks = seconds_of(notes, Rig { left: limits, right: limits })
  expect blocks.map(block => block.altered) == [0, 0, 0, 4182]
}

test "a left-out note is counted as it goes by, even after the last spark" {
  notes = List.filled(16, Note { start: 0, length: 1, key: 45 })
    + [Note { start: 0, length: 2_500_000, key: 69 }]

  blocks = seconds_of(notes)
  expect blocks.map(block => block.altered) == [454, 440, 220]
  expect blocks[1..] == [Block { altered: 440 }, Block { altered: 220 }]
}
