import math { tau }
import sparktowers { Block, Limits, Note, Player, Rig, SampleRate, Side, Supply }
import ../engine/click { Click }
import ./outcome { drops_in, perform }
import ./scenes { scene }

data Recording { left: List<F32>, right: List<F32>, blocks: List<Block> }

fn record(take player: Player, block_size: Size) -> Recording {
  var recording = Recording { left: [], right: [], blocks: [] }

  // Whatever the buffers held before has to be overwritten.
  var left = List.filled(block_size, F32(9)), right = List.filled(block_size, F32(9))
  while not player.is_finished() {
    recording.blocks.push(player.play(edit left, edit right))
    recording.left.extend(left)
    recording.right.extend(right)
  }

  recording
}

// How much of a frequency there is in a second of audio.
fn level(samples: [F32], hertz: F64) -> F64 {
  var real = 0.0, imaginary = 0.0
  for at, sample in samples[..48_000] {
    real += F64(sample) * (tau * hertz * F64(at) / 48_000.0).cos()
    imaginary += F64(sample) * (tau * hertz * F64(at) / 48_000.0).sin()
  }

  real.hypot(imaginary)
}

test "each tower sounds its own note's pitch" {
  notes = [69, 76].map(key => Note { start: 0, length: 1_000_000, key })
  heard = record(Player(notes), 480)
  for other in [437.0, 443.0, 220.0, 659.26] {
    expect level(heard.left, 440.0) > 50.0 * level(heard.left, other)
  }

  expect level(heard.right, 659.26) > 50.0 * level(heard.right, 440.0)
}

type Rate = slowest | usual | fastest

test "blocks of any size give the clicks laid end to end in one buffer" (
  seed: u32,
  size: u8,
  rate: Rate,
) {
  sample_rate: SampleRate = match rate {
    :slowest => 8000
    :usual => 44_100
    :fastest => 384_000
  }

  given = scene(seed, :crowded)
  outcome = perform(given.notes, given.rig)
  block_size = 1 + Int(size) * Int(size) / 16
  heard = record(Player(given.notes, given.rig, sample_rate), block_size)
  expect heard.blocks.sum(block => block.altered) == outcome.tally.altered()

  // The audio ends with the block in which the last click does, or the last drop is due.
  click = Click(sample_rate)
  end = outcome.sparks.last().map(spark => spark.start * sample_rate / 1_000_000 + click.size)
    else 0
  last_drop = drops_in(given.notes, outcome.sparks).last()
  counted_by = last_drop.map(due => due * sample_rate / 1_000_000 + 1) else 0
  expect heard.left.size == max(end, counted_by).round_up(block_size)

  for side in Side.all {
    var mix = List.filled(heard.left.size, F32(0)), longest = List.filled(heard.blocks.size, 0.0)
    for spark in outcome.sparks.filter(spark => spark.tower == side) {
      position = spark.start * sample_rate * 32 / 1_000_000
      loudness = spark.length / max(given.rig.left.reach, given.rig.right.reach)
      click.add_to(edit mix[position / 32..], position % 32, F32(loudness))
      longest[position / 32 / block_size] = max(longest[position / 32 / block_size], spark.length)
    }

    clipped = mix.map(sample => sample.clamp(-1.0, 1.0))
    if side is :left {
      expect heard.left == clipped and heard.blocks.map(block => block.longest_left) == longest
    } else {
      expect heard.right == clipped and heard.blocks.map(block => block.longest_right) == longest
    }
  }
}

test "a click is heard at its time in the score, however late that is" {
  sample_rate = each(8000, 11_025)
  seconds = [0, 1, 2, 61]
  notes = seconds.map(second => Note { start: second * 1_000_000 + 40_000, length: 1, key: 60 })
  heard = record(Player(notes, Rig {}, sample_rate), 1000).left

  // A click peaks four samples after it starts, at these rates.
  peaks = List.filled_by(heard.size, frame => frame).filter(frame => heard[frame] > 0.4)
  expect peaks == seconds.map(second => second * sample_rate + sample_rate / 25 + 4)
}

test "a click is sharp" {
  (sample_rate, above_half) = each((48_000, 3), (384_000, 27))
  heard = record(Player([Note { start: 0, length: 1, key: 60 }], Rig {}, sample_rate), 256).left
  peak = heard.max_by(sample => sample) else panic("there's a click")
  expect heard.count(sample => sample > peak / 2.0) == above_half
}

test "an empty score is finished at once, and plays silence" {
  var player = Player([]), left = [F32(9); 4], right = [F32(9); 4]
  expect player.is_finished()
  expect player.play(edit left[..0], edit right[..0]) == Block {}
  expect player.play(edit left, edit right) == Block {} and player.frame == 4
  expect left == [F32(0); 4] and right == [F32(0); 4]
}

test "a pile of clicks is clipped, and the usual rig leaves headroom" {
  notes = List.filled_by(16, i => Note { start: 0, length: 20_000, key: 127 - i })
  expect record(Player(notes), 256).left.all(sample => sample.abs() <= 0.5)

  wild = Limits { full_width: 1, rest: 0, allowance: 50_000 }
  rig = Rig { left: wild, right: wild, supply: Supply { recharge: 2000 } }
  expect record(Player(notes, rig), 256).left.map(sample => sample.abs()).max() == 1.0
}
