// Works out from the keys and the sustain pedals when each note sounds.

import ../engine/score { Key, Velocity }
import ./sequence { Channel, Gesture, Tick, Track }

// One key of one line.
pub data LineKey { track: Track, channel: Channel, key: Key }

// A note, timed in ticks.
pub data Stroke { line_key: LineKey, velocity: Velocity, start: Tick, end: Tick }

// `presses` is how many more note-ons than note-offs the key has had. At 0, the pedal has the note.
data Sounding { velocity: Velocity, start: Tick, presses: Size }

// `caught` has each key that came up while it was down, though some may have been pressed again.
data Pedal { is_down: Bool = false, caught: List<LineKey> = [] }

data Keyboard {
  sounding: Map<LineKey, Sounding> = Map(),
  pedals: List<Pedal> = List.filled(16, Pedal {}),
  strokes: List<Stroke> = [],
} where pedals.size == 16

// Whether a note starts with a note-on of its own, and ends with some gesture or with the piece.
pub spec fn Stroke.is_from(self, gestures: [Gesture], end: Tick) -> Bool {
  was_pressed(@line_key, @velocity, @start, gestures)
    and (@end == end or any gesture in gestures { gesture.tick == @end })
}

spec fn was_pressed(
  line_key: LineKey,
  velocity: Velocity,
  tick: Tick,
  gestures: [Gesture],
) -> Bool {
  LineKey { track, channel, key } = line_key
  gestures.has(Gesture { tick, track, channel, action: :press(key, velocity) })
    or gestures.has(Gesture { tick, track, channel, action: :tap(key, velocity) })
}

spec fn Keyboard.is_from(self, gestures: [Gesture], end: Tick) -> Bool {
  (every stroke in @strokes { stroke.is_from(gestures, end) })
    and every line_key, note in @sounding {
      was_pressed(line_key, note.velocity, note.start, gestures)
    }
}

// The notes that these gestures play in a piece that ends at `end`, in no particular order.
pub fn strokes_of(gestures: [Gesture], end: Tick) -> List<Stroke> {
  claim never panics
  claim terminates
  claim every stroke in result { stroke.is_from(gestures, end) }

  var keyboard = Keyboard {}
  for at, gesture in gestures {
    invariant keyboard.is_from(gestures, end)
    invariant every _, note in keyboard.sounding { note.presses <= at }

    Gesture { tick, track, channel, action } = gesture
    match action {
      :press(key, velocity) => keyboard.press(LineKey { track, channel, key }, velocity, tick)
      :release(key) => keyboard.release(LineKey { track, channel, key }, tick)
      :tap(key, velocity) => {
        keyboard.press(LineKey { track, channel, key }, velocity, tick)
        keyboard.release(LineKey { track, channel, key }, tick)
      }
      :pedal_down => keyboard.pedals[channel - 1].is_down = true
      :pedal_up => keyboard.lift_pedal(channel, tick)
    }
  }

  for line_key in keyboard.sounding.keys() {
    invariant keyboard.is_from(gestures, end)

    keyboard.silence(line_key, end)
  }

  keyboard.strokes
}

fn Keyboard.press(edit self, line_key: LineKey, velocity: Velocity, now: Tick) {
  presses = @sounding.get(line_key)?.presses else 0
  @silence(line_key, now)
  @sounding[line_key] = Sounding { velocity, start: now, presses: presses + 1 }
}

fn Keyboard.release(edit self, line_key: LineKey, now: Tick) {
  edit note = @sounding.get(line_key) else return
  if note.presses == 0 { return }
  note.presses -= 1
  if note.presses > 0 { return }

  edit pedal = @pedals[line_key.channel - 1]
  if pedal.is_down { pedal.caught.push(line_key) } else { @silence(line_key, now) }
}

fn Keyboard.lift_pedal(edit self, channel: Channel, now: Tick) {
  for line_key in replace(edit @pedals[channel - 1], Pedal {}).caught {
    if @sounding.get(line_key)?.presses == 0 { @silence(line_key, now) }
  }
}

// Ends the key's note, if it has one.
fn Keyboard.silence(edit self, line_key: LineKey, now: Tick) {
  note = @sounding.swap_remove(line_key) else return
  @strokes.push(Stroke { line_key, velocity: note.velocity, start: note.start, end: now })
}
