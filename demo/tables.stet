// Lays out a piece's lines and bars.

import sparktowers { Bar, Line, Part }
import unicode { Align }

// The table replaces any control characters in a name, so a file can't take over the terminal.
pub fn of_lines(lines: [Line]) -> Text {
  var rows: List<List<Text>> = [["track", "channel", "notes", "part", "name"]]
  for line in lines {
    rows.push([
      "{line.track}",
      "{line.channel}",
      "{line.note_count}",
      line.role.name,
      line.name else "",
    ])
  }

  unicode.format_table(rows, [:right, :right, :right])
}

pub fn of_bars(bars: [Bar]) -> Text {
  var rows: List<List<Text>> = [
    [
      "bar", "time", "part", "intact", "altered", "nudged", "narrowed", "weakened", "dropped",
      "meters",
    ],
  ]

  for bar in bars {
    for part in Part.all { rows.push(row_of(bar, part)) }
  }

  alignments: List<Align> = [:right, :right, :left]
  unicode.format_table(rows, alignments + List.filled(7, Align.right))
}

fn row_of(bar: Bar, part: Part) -> List<Text> {
  report = if part is :melody { bar.melody } else { bar.accompaniment }
  counts = report.counts
  [
    "{bar.number}",
    (F64(bar.start) / 1e6).to_fixed(3),
    part.name,
    "{counts.intact}",
    "{counts.altered}",
    "{counts.nudged}",
    "{counts.narrowed}",
    "{counts.weakened}",
    "{counts.dropped}",
    report.average_length.to_fixed(3),
  ]
}
