// What a MIDI file says, on one timeline of ticks.

import ../engine/score { Key, Velocity }

// No piece lasts longer than this many microseconds.
pub const day = 24 * 3600 * 1_000_000

pub type TicksPerQuarter = Int where 1 <= it <= 32_767

// A later tick than these is over a day into the piece, even at the fastest tempo.
pub type Tick = Int where 0 <= it <= day * 32_767

// In microseconds per quarter note.
pub type Tempo = Int where 1 <= it <= 0xFF_FFFF

pub const channel_count = 16

// Both count from 1.
pub type Track = Int where 1 <= it <= 65_535
pub type Channel = Int where 1 <= it <= channel_count

// A time signature's upper number, and its beat as a count of 64th notes.
pub type Beats = Int where 1 <= it <= 255
pub type Beat = Int where 1 <= it <= 64

pub data TempoChange { tick: Tick, tempo: Tempo }
pub data Signature { tick: Tick, beats: Beats, beat: Beat }

// Something that starts, holds or ends a channel's notes: a key, the pedal or a controller.
pub data Gesture { tick: Tick, track: Track, channel: Channel, action: Action }

pub type Action =
  | press(Key, Velocity)
  | release(Key)
  | tap(Key, Velocity)  // A press, and at once a release.
  | pedal_down
  | pedal_up
  | all_notes_off
  | all_sound_off

// The actions at one tick are taken in these stages, in this order.
type Stage = endings | keys | pedals

table stage_of(action: Action) -> Stage {
  :all_notes_off or :all_sound_off          => :endings
  :press(_, _) or :release(_) or :tap(_, _) => :keys
  :pedal_down or :pedal_up                  => :pedals
}

// Orders gestures by tick and then by stage. It's one number, as those are the quickest to sort.
pub fn Gesture.position(self) -> Int { @tick * Stage.all.size + Int(stage_of(@action)) }

// Events go by tick. At one tick, they go by `Stage`, then by track, and then as written.
pub data Sequence {
  ticks_per_quarter: TicksPerQuarter,
  names: List<Text?> = [],  // One for each track.
  tempos: List<TempoChange> = [],
  signatures: List<Signature> = [],
  gestures: List<Gesture> = [],
  end: Tick = 0,
}

// Whether each gesture is in one of the tracks, and no later than the end.
pub spec fn Sequence.is_whole(self) -> Bool {
  every gesture in @gestures { gesture.track <= @names.size and gesture.tick <= @end }
}
