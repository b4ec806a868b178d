// How each bar of a piece fares.

import math
import random
import sparktowers { Bar, Counts, Limits, Micros, Note, Part, PartReport, Piece, Rig }
import ../engine/report { report_by_bar }
import ../midi/helpers { Event, from_hex, held, midi_file, two_notes }
import ./outcome { drops_in, perform, six_of }
import ./scenes { Texture, scene }

fn shown(part: PartReport) -> Text { "{six_of(part.counts)} {part.average_length.to_fixed(3)}" }

test "two easy notes make one bar of intact pulses" {
  bars = Piece.read(from_hex(two_notes)).report()
  expect bars.map(bar => shown(bar.melody)) == ["[660, 0, 0, 0, 0, 0] 1.238"]
  expect bars[0].accompaniment == PartReport {}
}

test "the report is for the rig and the parts that are chosen" {
  var piece = Piece.read(from_hex(two_notes))
  piece.assign(1, 1, :accompaniment)
  bars = piece.report(Rig { left: Limits { reach: 3.0 } })
  expect bars.map(bar => shown(bar.accompaniment)) == ["[660, 0, 0, 0, 0, 0] 2.476"]
  piece.assign(1, 1, :muted)
  expect piece.report() == [Bar { number: 1, start: 0 }]
}

test "bars with no notes follow the time signatures and the tempo" {
  events: List<Event> = [
    (0, :signature(3, 4)),
    (1920, :signature(7, 8)),
    (2400, :tempo(1_000_000)),
    (5280, :other),
  ]
  piece = Piece.read(midi_file([events]))
  expect piece.lines.is_empty()
  expect piece.report() == [
    Bar { number: 1, start: 0 },
    Bar { number: 2, start: 1_500_000 },
    Bar { number: 3, start: 2_000_000 },
    Bar { number: 4, start: 5_000_000 },
  ]
}

test "a piece of no length has no bars" {
  expect Piece.read(midi_file([held(60, 0, 0)])).report().is_empty()
}

test "hard bars suffer, and the bass feels it in the bar after" {
  tune = held(69, 0, 1920) + held(84, 3840, 5760) + held(79, 3840, 5760) + held(120, 7680, 9600)
  bars = Piece.read(midi_file([tune, held(43, 0, 9600, 2)])).report()
  expect bars.map(bar => "{bar.number}: {shown(bar.melody)}, {shown(bar.accompaniment)}") == [
    "1: [880, 0, 0, 0, 0, 0] 1.500, [196, 0, 0, 0, 0, 0] 1.500",
    "2: [0, 0, 0, 0, 0, 0] 0.000, [196, 0, 0, 0, 0, 0] 1.500",
    "3: [27, 3635, 0, 2094, 3598, 0] 1.220, [0, 196, 82, 196, 192, 0] 0.210",
    "4: [0, 0, 0, 0, 0, 0] 0.000, [195, 1, 1, 1, 1, 0] 1.493",
    "5: [0, 16745, 0, 8373, 0, 8372] 0.249, [196, 0, 0, 0, 0, 0] 1.500",
  ]
}

test "a pulse that's nudged over the bar line stays in its own bar" {
  chord = [60, 64, 67].flat_map(key => held(key, 19_999, 20_001))
  piece = Piece.read(midi_file([chord], 5000))
  expect perform(piece.notes()).sparks.count(spark => spark.start >= 2_000_000) == 1
  expect piece.report().map(bar => six_of(bar.melody.counts))
    == [[2, 1, 1, 0, 0, 0], [0, 0, 0, 0, 0, 0]]
}

test "a left-out note's pulses are dropped in the bars where they're due" {
  chord = List.filled_by(16, key => held(key, 0, 1)).flat_map(events => events)
  bars = Piece.read(midi_file([chord + held(69, 0, 4800)])).report()
  expect bars.map(bar => bar.melody.counts.dropped)[1..] == [880, 440]
  expect bars[2].melody == PartReport { counts: Counts { altered: 440, dropped: 440 } }
}

// Some bars start together, or just as a pulse is due.
test "each bar has the pulses that are due in it, and the bars add up to the tally" (seed: u32) {
  var rng = random.new(seed)
  given = scene(seed, each(Texture.all))
  outcome = perform(given.notes, given.rig)
  starts = (
    [0] + List.filled_by(rng.below(12), _ => match rng.below(3) {
      0 => rng.below(4) * 500
      1 => rng.choice(outcome.sparks)?.due else 0
      else => rng.below(20_000)
    })
  ).sorted()

  bars = report_by_bar(given.notes, starts.map(start => Micros(start)), given.rig)
  for part in Part.all {
    reports = bars.map(bar => if part is :melody { bar.melody } else { bar.accompaniment })
    drops = drops_in(
      given.notes.map(note => {
        if note.part == part { note } else { Note { ..note, length: 0 } }
      }),
      outcome.sparks,
    )

    for at, report in reports {
      end = starts.get(at + 1) else Int.max_value()
      sparks = outcome.sparks.filter(spark => spark.part == part and starts[at] <= spark.due < end)
      dropped = drops.count(due => starts[at] <= due < end)
      expect six_of(report.counts) == [
        sparks.count(spark => not spark.is_altered()),
        sparks.count(spark => spark.is_altered()) + dropped,
        sparks.count(spark => spark.is_nudged()),
        sparks.count(spark => spark.is_narrowed()),
        sparks.count(spark => spark.is_weakened()),
        dropped,
      ]

      length = math.sum(sparks.map(spark => spark.length))
      expect (report.average_length - length / F64(max(1, sparks.size + dropped))).abs() < 1e-9
    }

    expect List.filled_by(6, kind => reports.sum(report => six_of(report.counts)[kind]))
      == six_of(if part is :melody { outcome.tally.melody } else { outcome.tally.accompaniment })
  }
}
