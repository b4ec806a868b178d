# Singing Spark Towers
Hear how a tune will fare on a pair of musical spark coils. Each spark is a click, and rapid clicks make a pitch. Give this Stet package your notes or a MIDI file, and it divides them between two simulated towers and returns stereo audio, the sparks' lengths, and a count of the pulses that it had to alter.

## Using it
Add it to your program with `stet add PATH/TO/THIS/FOLDER show/sparktowers`.

```stet
import show/sparktowers { Note, Performance, Player }

fn main() {
  // Times are in microseconds. Keys and velocities are MIDI's, so 60 is middle C.
  var notes = [48, 52, 55, 58].map(key => Note { start: 0, length: 1_000_000, key, part: :accompaniment })
  notes.push(Note { start: 250_000, length: 500_000, key: 84 })

  var player = Player(notes), left = [F32(0); 256], right = [F32(0); 256], longest = 0.0
  while not player.is_finished() {
    block = player.play(edit left, edit right)  // Send these to your speakers, at 48 kHz.
    longest = max(longest, max(block.longest_left, block.longest_right))
  }

  Console.print("{player.performance.tally().altered()} pulses altered, sparks up to {longest} m")

  // Or look at each spark, with no audio.
  var performance = Performance(notes)
  while performance.next() is some(spark) and spark.start < 1000 {
    Console.print("{spark.tower}: note {spark.note}, {spark.start - spark.due} us late")
  }
}
```

To hear the demo, build it with `stet build demo/main.stet -o tmp/demo` and run `tmp/demo`. It plays "In the Hall of the Mountain King" until the towers struggle, draws the sparks, and saves towers.wav. `tmp/demo tune.mid` plays your file with the default parts, and also prints its lines and bars.

## Playing a MIDI file
```stet
import io
import show/sparktowers { Piece, Rig, Role }

fn main() {
  // This fails with a Refusal, which prints as a reason that a composer can understand.
  var piece = Piece.read(io.read("tune.mid"))

  // A line is the notes of one channel in one track. Give the tune to the flute, and leave the drums muted.
  for line in copy piece.lines {
    Console.print("track {line.track}, channel {line.channel}: {line.note_count} notes")
    if line.role is :muted { continue }
    role: Role = if line.name == "Flute" { :melody } else { :accompaniment }
    piece.assign(line.track, line.channel, role)
  }

  // To hear it, give `piece.notes()` to a Player.
  for bar in piece.report(Rig {}) {
    meters = bar.melody.average_length.to_fixed(2)
    Console.print("bar {bar.number}: {bar.melody.counts.altered} altered, sparks of {meters} m")
  }
}
```

- **What's read.** Standard MIDI Files of formats 0 and 1, timed in ticks per quarter note: their notes, sustain pedal (controller 64), "reset all controllers" (121), the controllers that end notes (120 and 123 to 127), tempos, time signatures and each track's first name. A piece begins in 4/4 at 500,000 µs per quarter note, and ends with its longest track.
- **What's skipped.** Pitch bend, program changes, aftertouch, every other controller (even volume), system exclusive events, every other meta event (such as lyrics, key signatures and MIDI ports), unknown chunks, and any bytes after the last track that don't make a whole chunk. So tracks on different ports share their channels, and one track's pedal or "all notes off" works on the other's notes.
- **What's refused.** A file that's cut short or malformed, is format 2, or has SMPTE timing, a tempo of 0, or a time signature with no beats or a beat shorter than a 64th. So is a piece of over 24 hours or 100,000 bars, and a part or a pin for a line that isn't listed.
- **Notes.** A note-on puts a key down in its line, until each note-on has had a note-off or a controller brings the key up. A note ends when its key is struck again or comes up, or with the piece. If its channel's pedal is down as the key comes up, it sounds on until that lifts. Controller 121, with any value, does just what setting the pedal to 0 does. At one tick, notes come before the pedal. Notes of no length are omitted.
- **Unmatched note-offs.** Where a note-off has no earlier note-on to match, and a note-on of that key follows it at the same tick, that note-on is read first. Any other unmatched note-off is ignored. But if the line has more note-offs than note-ons for that key in all, they're all ignored, since some files put a spare one before a real note. Such a key can still stick, if it also has a note of no length whose note-off is written first.
- **All notes off.** Controllers 120 and 123 to 127, from any track and with any value, bring up every key of their channel, however often it was pressed. A pedal that's down still holds those notes, except that 120 ends all the channel's notes at once. At one tick these come before the notes, so they spare one that starts there. They don't change which note-offs match, which leaves two rare limits. If the key is struck again before the ended note's own note-off is read, that note-off ends the new note. If the ended note never gets a note-off, it takes that of a later note of no length that's written backward, whose key then sticks.
- **Parts.** Tracks and channels count from 1. At first channel 10 (drums) is muted, the first other line is melody, and the rest are accompaniment. `assign` makes one line `:melody`, `:accompaniment` or `:muted`. A muted line's pedal still works.
- **Bars.** `report` plays the piece as one unbroken show, so heat and charge carry over. For each part, a bar has the tally's six counts and the average spark, where a dropped pulse is 0 m. A pulse belongs to the bar in which it's due, wherever it's nudged. A time signature in mid-bar starts a new bar.

A file of a million notes is read in under a second. A report takes about as long as its show takes to play, and 24 hours of two low voices in 100,000 bars take a second or two. test/large_pieces.stet measures these. Like a block, each bar also looks at every note that's sounding, so 50,000 notes that are held through 100,000 bars take about half a minute.

## Pinning notes to a tower
```stet
import io
import show/sparktowers { Note, Performance, Piece }

fn main() {
  // The left tower calls, and the right answers. A note with no pin is free.
  var performance = Performance([
    Note { start: 0, length: 5000, key: 69, pin: :left },
    Note { start: 5000, length: 5000, key: 69, pin: :right },
  ])

  while performance.next() is some(spark) { Console.print("{spark.start}: {spark.tower}") }

  // Pin all the notes of track 1, channel 1. Passing `none` frees them again.
  var piece = Piece.read(io.read("tune.mid"))
  piece.pin(1, 1, :right)
  for line in piece.lines {
    if line.pin is some(side) { Console.print("track {line.track} is on the {side}") }
  }
}
```

- **A pinned note** plays on its tower, however strained that is. A tower has eight voices for each part, which notes take in order of their starts, and then of the score. If they're all in use, a pinned note is left out, even if the other tower has room.
- **A free note** goes to the tower that would be under less strain while it sounds. That counts the notes that are pinned there, even those that start later, unless they've already been left out. But free melody ignores pinned accompaniment, since the melody plays exactly as it would alone. To keep the two apart, pin both.
- **A line** starts free. Its pin and its part don't change each other, and `notes()` and `report` follow both.

## What happens to a pulse
| It's | When |
|-|-|
| nudged later | its tower is firing or resting, an earlier pulse of its part is still waiting, or it's accompaniment and the melody is about to fire |
| narrowed | it's in a window where its tower's notes ask for more heat than the allowance |
| weakened | its part's reserve in the supply, or the melody's, is less than half full, or holds less than the pulse needs |
| dropped | it can't be nudged far enough, it's nudged and wouldn't be over, with its rest, by the time that its note's next pulse is due, there's no heat left, or its note starts while 16 of its part are sounding, or 8 on the tower that it's pinned to. `performance.left_out` lists such notes |

A part's pulses on a tower go in the order that they're due, and those due in the same microsecond go in the score's order. `tally()` counts each kind of change for each part. The accompaniment only gets the time, heat and charge that the melody leaves, so the melody plays exactly as it would alone.

### Finding the moments that suffer
`Block.altered` counts a pulse that's fired in the block that holds its start. It counts a dropped one, of either part or of a left-out note, no earlier than it's due. That can be late by at most `max_nudge + full_width + rest`, on whichever tower's sum is larger, which is 850 µs on the default rig. A player isn't finished until it has counted the last drop, so a show may end in silence. The blocks add up to the final tally.

A tally that's read in mid-show holds the sparks that have been fired, and every drop that has been decided, even if it isn't due yet. A left-out note's pulses are all there from the start. The towers decide others as they plan, which is a window ahead, or further across a silence. So a tally can be well ahead of the blocks, and is never behind them.

## The rig
Pass your own as in `Player(notes, Rig { left: Limits { allowance: 2500 } }, 44_100)`. Times are in microseconds.

| Setting | Default | Meaning |
|-|-|-|
| `Limits.full_width` | 100 | A pulse's width at velocity 127 |
| `Limits.rest` | 150 | The least time between two pulses |
| `Limits.allowance`, `window` | 5,000 in 50,000 | The most time that the tower is on, in any window |
| `Limits.max_nudge` | 600 | The longest that a pulse may wait |
| `Limits.reach` | 1.5 | A full pulse's spark, in meters |
| `Supply.reserve` | 4,000 | The charge that's stored for each part, as time at full strength |
| `Supply.recharge` | 120 | The charge that's put back in each millisecond |

Each number's range is in its type. Check one from outside with `Key.of(n)`, `Micros.of(n)` and so on.

On one core, an hour of six voices (7.4 million pulses) plays in about two seconds, and all 32 voices play some 300 times faster than real time. test/long_show.stet measures this. The towers look a window ahead, so with a window of many seconds, the first block takes longer than the rest, as does the first after a long silence. A long window can also slow a block in mid-show, even with no silence. Each block also looks at every note that's sounding, even one that's left out, so 182,000 at once cost about 1.5 ms a block.

Memory is all taken while setting up, and grows with the window. That hour of six voices takes 22 MB on the default rig. With the longest window, of 60 s, it takes 105 MB with an allowance of 6 s, and about 700 MB with no rest and an allowance of 60 s. On that last rig, an hour of all 32 voices takes 4.5 GB.

## How sure it is
**Proved, for every score and rig.** Most of these laws are in proved.stet. Those about sparks hold for a `Player` as they do for a `Performance`.
- **Rest and heat.** A tower's sparks are at least its rest apart. It's on for no longer than its allowance in any window, even one that cuts through a pulse.
- **Playing never crashes or hangs.** Once a show is set up, every call returns without a panic, and a `Performance` comes to its end. `play` does have to be given two buffers of the same size, and at most 2^56 frames in all.
- **Accompaniment gives way.** Two scores with the same melody notes, at the same positions in their lists, give the very same melody sparks, whatever their accompaniment.
- **Accompaniment sags with the melody.** No accompaniment spark is stronger than a melody spark of its width would have been in its place.
- **A nudge never changes when a pulse is due.** Every spark is due a whole number of periods after its note's start, and before its end. It never starts early, and is late by no more than `max_nudge` or half a period, whichever is less.
- **A nudge ends in time.** A nudged spark and the rest after it are over by the time that its note's next pulse is due, if it has one. Other notes' pulses can still make any pulse late, as can one that's on time, in a note too high for its tower.
- **Ties go by the score.** A part's sparks on a tower are in the order that they were due, and those due in the same microsecond are in their notes' order in the score. That a pulse isn't dropped to make way for a later one is only tested.
- **Pins hold.** A pinned note never sparks on the other tower.
- **The supply.** No run of sparks takes more than both reserves hold, plus what's put back meanwhile.
- **The counts.** Each part's counts of intact, nudged, narrowed and weakened pulses are those of its sparks. At the end, the sparks and the dropped pulses add up to just what the score asked for, in each part.
- **Blocks.** A `Player` fires the same sparks as a `Performance`, for blocks of any sizes, and each in the block that holds its time.
- **The blocks' counts keep up.** After any block, their total so far has every altered spark that has been fired, and every drop that has been due for `max_nudge + full_width + rest` (the larger of the two towers' sums). It has no drop that isn't due yet. Once the player is finished, the total is the final tally's.
- **Memory.** `Player.play` never allocates or frees, and `Performance.next` never allocates.
- **The bars add up.** Each of a part's six counts, added up over a piece's report, is the final tally's.

**Proved, for any bytes.** These claims are in midi/piece.stet.
- **The reader always answers.** `Piece.read` returns a piece or a refusal. It never panics, and never loops forever.
- **Notes don't drift.** A note's start and end are the exact times of its ticks, rounded down to a microsecond, however often the tempo changes. Finding those ticks and tempos in the file is only tested.

**Only tested.** The proofs don't say that a pulse is ever played, so they would allow a scheduler that dropped pulses for no reason. They don't cover the audio, and they take each key's pitch from the code's own table. So these are left to tests:
- Which tower gets each free note, which notes are left out, and that a pulse is altered only for the reasons above. Another schedule might alter fewer. tests/model.tests compares every spark and count with a plain scheduler that shares no code with the real one, on crowded, sparse, slow, shrill, tied and pinned random scores. That also covers how wide a spark is, how much a low reserve weakens it, and its length.
- That a score with no pins plays as it did before there were any, apart from the rules on ties and on nudges that would hold up their own notes. tests/digests.tests has digests of 600 random shows.
- That a line's pin goes to all of its notes, and changes nothing else.
- That notes which are too hot get quieter and don't stutter.
- That each key is in tune, and has no pulse at a note's end, which are tried for all 128.
- That the melody's counts don't depend on the accompaniment, and nor do its sparks if taking the accompaniment out renumbers the notes.
- The audio: it has a click for each spark, at that spark's time, ends with the last click or the last drop, and is the same for any size of block.
- That a `Player` ever says it's finished, and that each block gives its towers' longest sparks.
- That a click is sharp, at any sample rate.
- That setting up succeeds. It panics if a score asks for over 2^56 pulses, which takes more than 180,000 notes of the top key that each last a year.
- Which MIDI files are refused, and which notes, lines and bars the rest have. That includes which note-offs match, and what each controller does. tests/reading.tests compares those with a plain reader's on random files. None of the test files came from a real sequencer.
- Which bar each pulse is counted in, the average sparks, and that making a report never panics.

slow/importer.sh checks that a program which imports the package can be proved too. It runs each example above, and takes a minute or two the first time.

The sound and the sparks' lengths are plausible, but weren't measured against a real coil.
