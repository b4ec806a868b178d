// Finds the notes of no length whose note-offs are written before their note-ons.
//
// This goes by note-ons and note-offs alone, so a note-off still has its match if something else
// has ended the note.

import ../engine/score { Key }
import ./sequence { Channel, Gesture, Tick }

// What one key has had so far.
data Pairing {
  unmatched_ons: Size = 0,
  unmatched_offs: Size = 0,

  // How many of those note-offs were at `tick`, and so can be matched by a note-on there.
  waiting: Size = 0,
  tick: Tick = 0,
}

// Turns each such note-on in one track into a tap. Its note-off stays, and finds the key up.
pub fn mark_taps(edit gestures: [Gesture]) {
  claim never panics
  claim terminates
  claim every at, gesture in gestures {
    gesture.tick == (old gestures)[at].tick and gesture.track == (old gestures)[at].track
  }

  var pairings = Map<(Channel, Key), Pairing>(), found = List<Size>()
  for at, gesture in gestures {
    invariant every _, pairing in pairings {
      pairing.unmatched_ons <= at and pairing.waiting <= pairing.unmatched_offs <= at
    }

    match gesture.action {
      :release(key) =>
        pairings.get_or_insert((gesture.channel, key), Pairing {}).add_off(gesture.tick)
      :press(key, _) => {
        edit pairing = pairings.get_or_insert((gesture.channel, key), Pairing {})
        if pairing.add_on(gesture.tick) { found.push(at) }
      }
      else => {}
    }
  }

  for at in found {
    edit gesture = gestures[at]

    // If the key has more note-offs than note-ons, this may be a real note after a spare one.
    if gesture.action is :press(key, velocity)
        and pairings.get((gesture.channel, key)) is some(pairing)
        and pairing.unmatched_offs <= pairing.unmatched_ons {
      gesture.action = :tap(key, velocity)
    }
  }
}

fn Pairing.add_off(edit self, now: Tick) {
  if @unmatched_ons > 0 {
    @unmatched_ons -= 1
  } else {
    @unmatched_offs += 1
    @waiting = if @tick == now { @waiting + 1 } else { 1 }
    @tick = now
  }
}

// Returns whether a note-off was waiting for it.
fn Pairing.add_on(edit self, now: Tick) -> Bool {
  is_matched = @tick == now and @waiting > 0
  if is_matched {
    @unmatched_offs -= 1
    @waiting -= 1
  } else {
    @unmatched_ons += 1
  }

  is_matched
}
