// Works out when each note sounds, from the keys, the sustain pedals and the controllers that end
// notes.

import ../engine/score { Key, Velocity }
import ./sequence { Channel, Gesture, Tick, Track, channel_count }

// One key of one line.
pub data LineKey { track: Track, channel: Channel, key: Key }

// A note, timed in ticks.
pub data Stroke { line_key: LineKey, velocity: Velocity, start: Tick, end: Tick }

// `presses` is how many note-offs it would take to bring the key up. At 0, the pedal has the note.
data Sounding { velocity: Velocity, start: Tick, presses: Size }

// What a channel's lines share. Each list may also have keys that have been moved again since.
data ChannelState {
  is_pedal_down: Bool = false,

  // The keys that have come up while the pedal was down.
  caught: List<LineKey> = [],

  // The keys that have been pressed since they were last all brought up.
  pressed: List<LineKey> = [],
}

data Keyboard {
  sounding: Map<LineKey, Sounding> = Map(),
  channels: List<ChannelState> = List.filled(channel_count, ChannelState {}),
  strokes: List<Stroke> = [],
} where channels.size == channel_count

// Whether a note starts with a note-on of its own, and ends with some gesture or with the piece.
pub spec fn Stroke.is_from(self, gestures: [Gesture], end: Tick) -> Bool {
  was_pressed(@line_key, @velocity, @start, gestures)
    and (@end == end or any gesture in gestures { gesture.tick == @end })
}

spec fn was_pressed(
  line_key: LineKey,
  velocity: Velocity,
  tick: Tick,
  gestures: [Gesture],
) -> Bool {
  LineKey { track, channel, key } = line_key
  gestures.has(Gesture { tick, track, channel, action: :press(key, velocity) })
    or gestures.has(Gesture { tick, track, channel, action: :tap(key, velocity) })
}

spec fn Keyboard.is_from(self, gestures: [Gesture], end: Tick) -> Bool {
  (every stroke in @strokes { stroke.is_from(gestures, end) })
    and every line_key, note in @sounding {
      was_pressed(line_key, note.velocity, note.start, gestures)
    }
}

// The notes that these gestures play in a piece that ends at `end`, in no particular order.
pub fn strokes_of(gestures: [Gesture], end: Tick) -> List<Stroke> {
  claim never panics
  claim terminates
  claim every stroke in result { stroke.is_from(gestures, end) }

  var keyboard = Keyboard {}
  for at, gesture in gestures {
    invariant keyboard.is_from(gestures, end)
    invariant every _, note in keyboard.sounding { note.presses <= at }

    Gesture { tick, track, channel, action } = gesture
    match action {
      :press(key, velocity) => keyboard.press(LineKey { track, channel, key }, velocity, tick)
      :release(key) => keyboard.release(LineKey { track, channel, key }, tick)
      :tap(key, velocity) => {
        keyboard.press(LineKey { track, channel, key }, velocity, tick)
        keyboard.release(LineKey { track, channel, key }, tick)
      }
      :pedal_down => keyboard.state_of(channel).is_pedal_down = true
      :pedal_up => keyboard.lift_pedal(channel, tick)
      :all_notes_off => keyboard.release_all(channel, tick)
      :all_sound_off => {
        keyboard.release_all(channel, tick)
        keyboard.silence_caught(channel, tick)
      }
    }
  }

  for line_key in keyboard.sounding.keys() {
    invariant keyboard.is_from(gestures, end)

    keyboard.silence(line_key, end)
  }

  keyboard.strokes
}

fn Keyboard.state_of(self, channel: Channel) -> edit ChannelState { @channels[channel - 1] }

fn Keyboard.press(edit self, line_key: LineKey, velocity: Velocity, now: Tick) {
  @state_of(line_key.channel).pressed.push(line_key)
  if edit @sounding.get(line_key) is some(note) {
    @strokes.push(note.ended(line_key, now))
    note = Sounding { velocity, start: now, presses: note.presses + 1 }
  } else {
    @sounding[line_key] = Sounding { velocity, start: now, presses: 1 }
  }
}

fn Keyboard.release(edit self, line_key: LineKey, now: Tick) {
  edit note = @sounding.get(line_key) else return
  if note.presses == 0 { return }
  note.presses -= 1
  if note.presses == 0 { @come_up(line_key, now) }
}

fn Keyboard.release_all(edit self, channel: Channel, now: Tick) {
  for line_key in replace(edit @state_of(channel).pressed, []) {
    if edit @sounding.get(line_key) is some(note) and note.presses > 0 {
      note.presses = 0
      @come_up(line_key, now)
    }
  }
}

fn Keyboard.come_up(edit self, line_key: LineKey, now: Tick) {
  edit state = @state_of(line_key.channel)
  if state.is_pedal_down { state.caught.push(line_key) } else { @silence(line_key, now) }
}

fn Keyboard.lift_pedal(edit self, channel: Channel, now: Tick) {
  @state_of(channel).is_pedal_down = false
  @silence_caught(channel, now)
}

// Ends the notes that only the pedal was holding.
fn Keyboard.silence_caught(edit self, channel: Channel, now: Tick) {
  for line_key in replace(edit @state_of(channel).caught, []) {
    if @sounding.get(line_key)?.presses == 0 { @silence(line_key, now) }
  }
}

// Ends the key's note, if it has one.
fn Keyboard.silence(edit self, line_key: LineKey, now: Tick) {
  note = @sounding.swap_remove(line_key) else return
  @strokes.push(note.ended(line_key, now))
}

fn Sounding.ended(self, line_key: LineKey, now: Tick) -> Stroke {
  Stroke { line_key, velocity: @velocity, start: @start, end: now }
}
