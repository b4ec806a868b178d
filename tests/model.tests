// A plain scheduler, with no heap, rings or lookahead, to compare the real one with. It lists every
// pulse, and adds up each window afresh. It calls none of the real code.

import math
import random
import sparktowers { Counts, Limits, Note, Part, Rig, Side, Spark }
import ./outcome { perform }
import ./scenes { Scene, Texture, scene, with_pins }

const ticks = 65_536

data Numbered { number: Int, note: Note }

fn period_of(note: Note) -> Int {
  hertz = 440.0 * (F64(note.key - 69) / 12.0).exp2()
  (1e6 * F64(ticks) / hertz).ceil().to_int() else panic("it's finite")
}

fn width_of(note: Note, limits: Limits) -> Int { (limits.full_width * note.velocity + 126) / 127 }

// The share of a tower's time or heat that its notes would take, added up while `new` sounds.
fn strain(held: [Note], new: Note, limits: Limits) -> F64 {
  math.sum((held + [new]).map(note => {
    width = width_of(note, limits)
    pulses_per_micro = F64(ticks) / F64(period_of(note))
    of_time = pulses_per_micro * F64(width + limits.rest)
    of_heat = pulses_per_micro * F64(width) / (F64(limits.allowance) / F64(limits.window))
    overlap = min(note.start + note.length, new.start + new.length) - max(note.start, new.start)
    max(of_time, of_heat) * F64(max(overlap, 0))
  }))
}

// Each note's tower, or none if it isn't played.
fn towers_for(notes: [Numbered], rig: Rig) -> List<Side?> {
  var towers = List<Side?>.filled(notes.size, none)
  turns = notes.sorted_by(entry => (entry.note.part is :accompaniment, entry.note.start))
  for turn, new in turns {
    // The melody mustn't depend on the accompaniment, even where that's pinned.
    waiting = turns[turn + 1..]
      .map(entry => entry.note)
      .filter(note => { note.part is :melody or new.note.part is :accompaniment })

    var least = F64.infinity()
    for side in Side.all {
      if new.note.pin is some(pin) and pin != side { continue }
      held = notes.filter(entry => towers[entry.number] == side).map(entry => entry.note)
      voices = held.count(note => {
        note.part == new.note.part and note.start + note.length > new.note.start
      })

      // A difference that's only rounding is a tie.
      here = strain(held + waiting.filter(note => note.pin == side), new.note, rig.limits(side))
      if new.note.length > 0 and voices < 8 and here * (1.0 + 1e-12) < least {
        towers[new.number] = side
        least = here
      }
    }
  }

  towers
}

// A pulse as its note asks for it.
data Wish { time: Int, note: Int, period: Int, width: Int, is_last: Bool }

fn wishes(notes: [Numbered], part: Part, limits: Limits) -> List<Wish> {
  var found = List<Wish>()
  for entry in notes.filter(entry => entry.note.part == part) {
    note = entry.note
    period = period_of(note)
    width = width_of(note, limits)
    var times = List<Int>()
    while times.size * period < note.length * ticks { times.push(times.size * period) }
    for time in times {
      is_last = time == times.last()
      found.push(Wish {
        time: note.start * ticks + time,
        note: entry.number,
        period,
        width,
        is_last,
      })
    }
  }

  found.sorted_by(wish => (wish.time / ticks, wish.note))
}

// The heat that a part may have in a window, and what its pulses that are left ask for there.
data Window { from: Int, budget: Int, demand: Int }

fn window_at(from: Int, left: [Wish], fixed: [Spark], limits: Limits) -> Window {
  Window {
    from,
    budget: limits.allowance - heat(fixed, from, limits),
    demand: left.filter(wish => wish.time / ticks < from + limits.window).sum(wish => wish.width),
  }
}

// The least width that a pulse is left by the crowded windows that it starts in, and by any others
// that opened in the same sixteenth of a window as one of those.
fn paced(wish: Wish, start: Int, windows: [Window], limits: Limits) -> Int {
  slice = (limits.window + 15) / 16
  crowded = windows.filter(window => window.demand > window.budget)
  open = crowded.filter(window => start < window.from + limits.window)
  slices = Set.of(open.map(window => window.from / slice))
  widths = crowded
    .filter(window => slices.has(window.from / slice))
    .map(window => wish.width * window.budget / window.demand)

  max(1, widths.min() else wish.width)
}

fn heat(sparks: [Spark], from: Int, limits: Limits) -> Int {
  sparks.filter(spark => from <= spark.start < from + limits.window).sum(spark => spark.width)
}

// What's left in the hottest window that holds `start`. That one ends at `start` or on a spark.
fn spare_heat(sparks: [Spark], start: Int, limits: Limits) -> Int {
  ends = sparks.map(spark => spark.start).filter(end => start < end < start + limits.window)
  heats = (ends + [start]).map(end => heat(sparks, end + 1 - limits.window, limits))
  limits.allowance - (heats.max() else panic("there's at least one"))
}

// Places one part's pulses in order, around those that are fixed already.
fn place(all: [Wish], fixed: [Spark], tower: Side, part: Part, limits: Limits) -> List<Spark> {
  var sparks = copy fixed, start = 0, windows = List<Window>(), passed = 0
  for at, wish in all {
    due = wish.time / ticks
    start = max(start, due)
    while start - due <= min(limits.max_nudge, wish.period / ticks / 2) {
      while fixed.get(passed) is some(other) and other.start <= start {
        windows.push(window_at(other.start, all[at..], fixed, limits))
        passed += 1
      }

      busy = fixed.first_where(other => 0 <= start - other.start < other.width + limits.rest)
      if busy is some(other) {
        start = other.start + other.width + limits.rest
        continue
      }

      windows.push(window_at(start, all[at..], fixed, limits))
      width = min(paced(wish, start, windows, limits), spare_heat(sparks, start, limits))
      obstacle = fixed.first_where(other => 0 < other.start - start < width + limits.rest)
      if width > 0 and obstacle is some(other) {
        windows.push(window_at(other.start, all[at..], fixed, limits))
        passed += 1
        start = other.start + other.width + limits.rest
        continue
      }

      overruns =
        not wish.is_last and start + width + limits.rest > (wish.time + wish.period) / ticks
      if width > 0 and not (start > due and overruns) {
        sparks.push(Spark {
          tower,
          note: wish.note,
          part,
          due,
          wanted_width: wish.width,
          start,
          width,
          strength: 0,
          length: 0.0,
        })

        start += width + limits.rest
      }

      break
    }
  }

  sparks
}

// Gives each spark its strength and length, recharging a microsecond at a time until full.
fn power(edit sparks: List<Spark>, rig: Rig) {
  full = rig.supply.reserve * 1000
  var stored = [full, full], now = 0
  for edit spark in sparks {
    while now < spark.start and stored != [full, full] {
      stored[0] += rig.supply.recharge
      stored = [min(stored[0], full), min(stored[1] + max(stored[0] - full, 0), full)]
      now += 1
    }

    now = spark.start
    offers = stored.map(held => min(1000, min(1000 * held / (full / 2), held / spark.width)))
    own = if spark.part is :melody { 0 } else { 1 }
    spark.strength = min(offers[own], offers[0])
    stored[own] -= spark.width * spark.strength
    limits = rig.limits(spark.tower)
    share = F64(spark.width * spark.strength) / F64(limits.full_width * 1000)
    spark.length = limits.reach * share.sqrt()
  }
}

fn count(sparks: [Spark], asked: Int) -> Counts {
  intact = sparks.count(spark => {
    spark.start == spark.due and spark.width == spark.wanted_width and spark.strength == 1000
  })

  Counts {
    intact,
    altered: asked - intact,
    nudged: sparks.count(spark => spark.start > spark.due),
    narrowed: sparks.count(spark => spark.width < spark.wanted_width),
    weakened: sparks.count(spark => spark.strength < 1000),
    dropped: asked - sparks.size,
  }
}

fn expect_agreement(given: Scene) {
  notes = List.filled_by(given.notes.size, number => Numbered { number, note: given.notes[number] })
  towers = towers_for(notes, given.rig)
  var sparks = List<Spark>()
  for side in Side.all {
    held = notes.filter(entry => towers[entry.number] == side)
    limits = given.rig.limits(side)
    fixed = place(wishes(held, :melody, limits), [], side, :melody, limits)
    sparks.append(place(wishes(held, :accompaniment, limits), fixed, side, :accompaniment, limits))
  }

  sparks.sort_by(spark => spark.start)
  power(edit sparks, given.rig)

  real = perform(given.notes, given.rig)
  expect real.sparks == sparks
  for part in Part.all {
    asked = wishes(notes, part, given.rig.left).size
    counts = if part is :melody { real.tally.melody } else { real.tally.accompaniment }
    expect counts == count(sparks.filter(spark => spark.part == part), asked)
  }
}

test "a performance agrees with the plain scheduler" (seed: u32) {
  expect_agreement(scene(seed, each(Texture.all)))
}

// With twin towers and few kinds of note, strains often tie. There are also too many for the
// voices.
test "big chords on twin towers agree with the plain scheduler" (seed: u32) {
  var rng = random.new(seed)
  notes = List.filled_by(rng.below(60), _ => Note {
    start: rng.below(2) * 1000,
    length: (1 + rng.below(3)) * 1000,
    key: 60 + rng.below(3),
    part: if rng.below(2) == 0 { :melody } else { :accompaniment },
  })

  limits = Limits { allowance: each(5000, 50_000) }
  given = Scene { notes, rig: Rig { left: limits, right: limits } }
  expect_agreement(given)
  expect_agreement(with_pins(given, seed))
}

// Their pulses tie again and again, though their rounded periods drift apart.
test "octaves and unisons on one tower agree with the plain scheduler" (seed: u32) {
  var rng = random.new(seed)
  lowest = 60 + rng.below(24)
  notes = List.filled_by(2 + rng.below(3), _ => Note {
    start: 0,
    length: 20_000,
    key: lowest + 12 * rng.below(3),
    part: if rng.below(2) == 0 { :melody } else { :accompaniment },
    pin: :left,
  })

  expect_agreement(Scene { notes, rig: Rig {} })
}

test "low notes that last for seconds, in long windows, agree with the plain scheduler" (
  seed: u32,
) {
  var rng = random.new(seed)
  notes = List.filled_by(rng.below(8), _ => Note {
    start: rng.below(4_000_000),
    length: rng.below(4_000_000),
    key: rng.below(12),
    part: if rng.below(2) == 0 { :melody } else { :accompaniment },
  })

  limits = Limits { window: 1 + rng.below(3_000_000), allowance: 1 + rng.below(3000) }
  expect_agreement(Scene { notes, rig: Rig { left: limits, right: limits } })
}
