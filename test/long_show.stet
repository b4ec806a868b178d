// Plays long, dense shows through the built package, checks them, and prints how long they took.

import random
import sparktowers { Limits, Note, Part, Performance, Player, Rig, Side }

const second = 1_000_000

// Each voice plays random notes, one after another, for the whole show.
fn dense_score(minutes: Size, melody_voices: Size, accompaniment_voices: Size) -> List<Note> {
  show_length = minutes * 60 * second
  var rng = random.new(1), notes = List<Note>()
  for voice in 0..melody_voices + accompaniment_voices {
    part: Part = if voice < melody_voices { :melody } else { :accompaniment }
    lowest = if part is :melody { 60 } else { 36 }
    var start = 0
    while start < show_length {
      length = min(50_000 + rng.below(400_000), show_length - start)
      key = lowest + rng.below(30)
      notes.push(Note { start, length, key, velocity: 40 + rng.below(88), part })
      start += length
    }
  }

  notes
}

// Pins a third of the notes to each tower.
fn with_pins(notes: [Note]) -> List<Note> {
  pins: List<Side?> = [:left, :right, none]
  var rng = random.new(2)
  notes.map(note => Note { ..note, pin: pins[rng.below(3)] })
}

// Each of 16 free notes has to weigh a million pinned ones that start while it sounds.
fn pins_under_a_drone() -> List<Note> {
  List.filled(16, Note { start: 0, length: 100 * second, key: 24 })
    + List.filled_by(1_000_000, at => Note {
      start: at * 100,
      length: 100,
      key: 60,
      pin: Side.all[at % 2],
    })
}

// Returns the count of altered pulses.
fn play_audio(notes: [Note], rig: Rig) -> Int {
  began = Clock.monotonic()
  var player = Player(notes, rig), left = [F32(0); 256], right = [F32(0); 256], altered = 0
  ready = Clock.monotonic()
  while not player.is_finished() { altered += player.play(edit left, edit right).altered }
  Console.print("  set up in {ready - began}, and played in {Clock.monotonic() - ready}")

  // The audio ends in the block where the last click, of 192 frames, dies away.
  var performance = Performance(notes, rig), last_start = 0
  while performance.next() is some(spark) { last_start = spark.start }
  if player.frame != (last_start * 48_000 / second + 192).round_up(256) {
    panic("the audio drifted away from the score")
  }

  altered
}

// Checks the pins, the rest and the allowance from the sparks alone, and returns how many were
// intact.
fn check_sparks(notes: [Note], rig: Rig, side: Side) -> Int {
  limits = rig.limits(side)
  var performance = Performance(notes, rig), recent = Deque<(Int, Int)>()
  var heat = 0, rested_at = 0, intact = 0
  while performance.next() is some(spark) {
    if spark.tower != side { continue }
    if notes[spark.note].pin is some(pin) and pin != side { panic("a pin was ignored") }
    while recent.first() is some((start, width)) and start + limits.window <= spark.start {
      heat -= width
      _ = recent.pop_front()
    }

    recent.push_back((spark.start, spark.width))
    heat += spark.width
    if heat > limits.allowance { panic("a tower overheated") }
    if spark.start < rested_at { panic("a tower wasn't rested") }
    rested_at = spark.start + spark.width + limits.rest
    intact += Int(not spark.is_altered())
  }

  intact
}

fn run_show(title: Str, notes: [Note], rig: Rig) {
  pulses = notes.sum(note => note.pulse_count())
  Console.print("{title}: {notes.size.with_commas()} notes, {pulses.with_commas()} pulses")
  altered = play_audio(notes, rig)
  intact = check_sparks(notes, rig, :left) + check_sparks(notes, rig, :right)
  if altered + intact != pulses { panic("a pulse wasn't counted exactly once") }
}

fn main() {
  run_show("an hour of 6 voices", dense_score(60, 2, 4), Rig {})
  run_show("5 minutes of all 32 voices", dense_score(5, 16, 16), Rig {})
  run_show("a minute of 400 voices, most of them left out", dense_score(1, 200, 200), Rig {})
  run_show("5 minutes of 32 voices, mostly pinned", with_pins(dense_score(5, 16, 16)), Rig {})
  run_show("a million pinned notes under 16 free ones", pins_under_a_drone(), Rig {})

  slow_to_cool = Limits { window: 60 * second, allowance: 3 * second }
  run_show("10 minutes with the longest window", dense_score(10, 2, 4), Rig {
    left: slow_to_cool,
    right: slow_to_cool,
  })
}
