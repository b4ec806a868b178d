// A plain scheduler, with no heap, rings or lookahead, to compare the real one with. It lists every
// pulse, and adds up each window afresh. Only the division of notes comes from the real code.

import sparktowers { Counts, Limits, Part, Rig, Side, Spark }
import ../engine/division { divide }
import ../engine/trains { Numbered }
import ./scenes { Texture, perform, scene }

const ticks = 65_536

// A pulse as its note asks for it.
data Wish { time: Int, note: Int, period: Int, width: Int, demand: Int }

fn wishes(notes: [Numbered], part: Part, limits: Limits) -> List<Wish> {
  var found = List<Wish>()
  for entry in notes.filter(entry => entry.note.part == part) {
    note = entry.note
    hertz = 440.0 * (F64(note.key - 69) / 12.0).exp2()
    period = (1e6 * F64(ticks) / hertz).round().to_int() else panic("it's finite")
    width = (limits.full_width * note.velocity + 126) / 127
    var times = List<Int>()
    while times.size * period < note.length * ticks { times.push(times.size * period) }
    demand = width * times.count(time => time < limits.window * ticks)
    for time in times {
      found.push(Wish {
        time: note.start * ticks + time,
        note: entry.number,
        period,
        width,
        demand,
      })
    }
  }

  found.sorted_by(wish => (wish.time, wish.note))
}

// Shares the budget among the notes that have started, and still have a pulse to come.
fn paced(all: [Wish], at: Int, budget: Int) -> Int {
  started = Set.of(all.filter(wish => wish.time <= all[at].time).map(wish => wish.note))
  left = all[at..].filter(wish => started.has(wish.note))
  demand = Map.of(left, wish => (wish.note, wish.demand)).values().sum()
  (all[at].width * budget / demand).clamp(1, all[at].width)
}

fn heat(sparks: [Spark], from: Int, limits: Limits) -> Int {
  sparks.filter(spark => from <= spark.start < from + limits.window).sum(spark => spark.width)
}

// What's left in the hottest window that holds `start`. That one ends at `start` or on a spark.
fn spare_heat(sparks: [Spark], start: Int, limits: Limits) -> Int {
  ends = sparks.map(spark => spark.start).filter(end => start < end < start + limits.window)
  heats = (ends + [start]).map(end => heat(sparks, end + 1 - limits.window, limits))
  limits.allowance - (heats.max() else panic("there's at least one"))
}

// Places one part's pulses in order, around those that are fixed already.
fn place(all: [Wish], fixed: [Spark], tower: Side, part: Part, limits: Limits) -> List<Spark> {
  var sparks = copy fixed, start = 0
  for at, wish in all {
    due = wish.time / ticks
    start = max(start, due)
    while start - due <= min(limits.max_nudge, wish.period / ticks / 2) {
      budget = limits.allowance - heat(fixed, start, limits)
      width = min(paced(all, at, budget), spare_heat(sparks, start, limits))
      obstacle = fixed.first_where(other => {
        is_busy = other.start <= start
        is_too_close = width > 0 and other.start < start + width + limits.rest
        start < other.start + other.width + limits.rest and (is_busy or is_too_close)
      })

      if obstacle is some(other) {
        start = other.start + other.width + limits.rest
        continue
      }

      if width > 0 {
        sparks.push(Spark {
          tower,
          note: wish.note,
          part,
          due,
          wanted_width: wish.width,
          start,
          width,
          strength: 0,
          length: 0.0,
        })

        start += width + limits.rest
      }

      break
    }
  }

  sparks
}

// Gives each spark its strength and length, recharging a microsecond at a time.
fn power(edit sparks: List<Spark>, rig: Rig) {
  full = rig.supply.reserve * 1000
  var stored = [full, full], now = 0
  for edit spark in sparks {
    while now < spark.start {
      stored[0] += rig.supply.recharge
      stored = [min(stored[0], full), min(stored[1] + max(stored[0] - full, 0), full)]
      now += 1
    }

    edit own = stored[if spark.part is :melody { 0 } else { 1 }]
    spark.strength = min(1000, min(1000 * own / (full / 2), own / spark.width))
    own -= spark.width * spark.strength
    limits = rig.limits(spark.tower)
    share = F64(spark.width * spark.strength) / F64(limits.full_width * 1000)
    spark.length = limits.reach * share.sqrt()
  }
}

fn count(sparks: [Spark], asked: Int) -> Counts {
  intact = sparks.count(spark => {
    spark.start == spark.due and spark.width == spark.wanted_width and spark.strength == 1000
  })

  Counts {
    intact,
    altered: asked - intact,
    nudged: sparks.count(spark => spark.start > spark.due),
    narrowed: sparks.count(spark => spark.width < spark.wanted_width),
    weakened: sparks.count(spark => spark.strength < 1000),
    dropped: asked - sparks.size,
  }
}

test "a performance agrees with the plain scheduler" (seed: u32) {
  given = scene(seed, each(Texture.all))
  division = divide(given.notes, given.rig)
  var sparks = List<Spark>(), melody_asked = 0, accompaniment_asked = 0
  for side in Side.all {
    notes = if side is :left { division.left } else { division.right }
    limits = given.rig.limits(side)
    melody = wishes(notes, :melody, limits)
    accompaniment = wishes(notes, :accompaniment, limits)
    fixed = place(melody, [], side, :melody, limits)
    sparks.append(place(accompaniment, fixed, side, :accompaniment, limits))
    melody_asked += melody.size
    accompaniment_asked += accompaniment.size
  }

  sparks.sort_by(spark => spark.start)
  power(edit sparks, given.rig)

  real = perform(given.notes, given.rig)
  expect real.sparks == sparks
  expect real.tally.melody == count(sparks.filter(spark => spark.part is :melody), melody_asked)
  expect real.tally.accompaniment
    == count(sparks.filter(spark => spark.part is :accompaniment), accompaniment_asked)
}
