// Notices any change at all in how random shows play, even one that the plain scheduler shares.

import codec
import sha256
import ./outcome { perform }
import ./scenes { Texture, scene }

// A digest of every spark and count in 300 random scenes.
fn digest_of(texture: Texture) -> Text {
  var hash = sha256.Sha256.new()
  for seed in 0..300 {
    given = scene(u32(seed), texture)
    hash.add("{perform(given.notes, given.rig)}")
  }

  codec.hex(hash.digest()[..8])
}

// If a new rule changes these, check that it explains each show that differs before you record
// more.
test "600 random shows with no pins have the sparks and counts that were recorded" {
  expect [digest_of(:crowded), digest_of(:sparse)] == ["e662ca1554ce4611", "6d75d3beb055b701"]
}
