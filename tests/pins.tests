// Notes that are pinned to a tower, and the free notes around them.

import codec
import sha256
import ./scenes { Texture, perform, scene }

// A digest of every spark and count in 300 random scenes.
fn digest_of(texture: Texture) -> Text {
  var hash = sha256.Sha256.new()
  for seed in 0..300 {
    given = scene(u32(seed), texture)
    hash.add("{perform(given.notes, given.rig)}")
  }

  codec.hex(hash.digest()[..8])
}

// These were recorded before there were pins.
test "scores with no pinned notes play as they always have" {
  expect [digest_of(:crowded), digest_of(:sparse)] == ["f706e60f70524d5c", "6d75d3beb055b701"]
}
