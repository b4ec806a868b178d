# Singing Spark Towers
This Stet package lets a composer hear how a tune will fare on a pair of musical spark coils. Each spark is a click, and rapid clicks make a pitch. But a tower has to rest between its pulses and mustn't overheat, and the two share a power supply, so a demanding tune can't be played just as it's written.

You give the package some notes or a MIDI file, and it divides them between two simulated towers. It returns stereo audio, the lengths of the sparks, and a count of the pulses that it had to alter. The sound and the lengths are plausible, but weren't measured against a real coil.

## Hearing a tune
Run the demo from this folder, and then open towers.wav in any audio player.

```sh
stet build demo/main.stet -o tmp/demo
tmp/demo
```

It plays "In the Hall of the Mountain King" until the towers struggle, and draws their sparks. To hear a MIDI file of your own, and see how each bar fared, run `tmp/demo tune.mid`.

To play notes from your own program, add the package with `stet add PATH/TO/THIS/FOLDER show/sparktowers`. This program plays a high note over a chord.

```stet
import show/sparktowers { Note, Player }

fn main() {
  // Times are in microseconds. Keys are numbered as in MIDI, so 60 is middle C.
  var notes = [48, 52, 55, 58].map(key => {
    Note { start: 0, length: 1_000_000, key, part: :accompaniment }
  })

  notes.push(Note { start: 250_000, length: 500_000, key: 84 })

  var player = Player(notes), longest = 0.0
  var left = [F32(0); 256], right = [F32(0); 256]
  while not player.is_finished() {
    // This fills both buffers with sound at 48 kHz, ready for your speakers.
    block = player.play(edit left, edit right)
    longest = max(longest, max(block.longest_left, block.longest_right))
  }

  tally = player.performance.tally()
  Console.print("The longest spark was {longest} m.")
  Console.print("In the melody, {tally.melody.altered} pulses were altered.")
  Console.print("In the accompaniment, {tally.accompaniment.altered} were.")
}
```

It prints:

```text
The longest spark was 1.5 m.
In the melody, 524 pulses were altered.
In the accompaniment, 407 were.
```

## What is proved
These hold for every score and every rig, which is the towers' settings. Most of the claims are in proved.stet.
- A tower's sparks are at least its rest apart. It's never on for longer than its allowance in any window, even one that cuts through a pulse.
- No run of sparks takes more from the supply than it holds, plus what's put back meanwhile.
- Accompaniment gives way. Two scores with the same melody notes, at the same positions in their lists, give the very same melody sparks.
- No accompaniment spark is stronger than a melody spark of its width would have been in its place.
- A nudge never changes when a pulse is due. Every spark is due a whole number of periods after its note's start, and before its end. It never starts early, and is late by no more than `max_nudge` or half a period, whichever is less.
- A nudged spark and the rest after it are over by the time that its note's next pulse is due.
- A part's sparks on a tower are in the order that they were due, and ties go by the score's order.
- A pinned note never sparks on the other tower.
- Each part's counts match its sparks. At the end, its sparks and its dropped pulses add up to what its notes asked for. A piece's bars add up to those same counts.
- A `Player` fires the same sparks as a `Performance`, for blocks of any sizes, and each in the block that holds its time.
- The blocks count each altered spark as it's fired, and each dropped pulse once it's due, or [slightly later](#counting-altered-pulses). When the player is finished, their total is the final tally's.
- Once a show is set up, playing it never panics, hangs or allocates, `Player.play` never frees, and a `Performance` comes to its end. `play` does need two buffers of the same size, and at most 2^56 frames in all.

These hold for any bytes that are given as a MIDI file. Their claims are in midi/piece.stet.
- `Piece.read` returns a piece or a refusal. It never panics or hangs.
- A note's start and end are the exact times of its ticks, rounded down to a microsecond, however often the tempo changes.

## What is only tested
The proofs don't say that a pulse is ever played, so they would allow a scheduler that dropped pulses for no reason. They don't cover the audio, and they take each key's pitch from the code's own table. So tests check the rest.
- A plain scheduler, which shares no code with the real one, has to give the same sparks and counts for random scores (tests/model.tests). That covers which tower gets each free note, which notes are left out, why a pulse is altered, and each spark's width, strength and length. Another schedule might alter fewer pulses.
- Digests of 600 random shows catch any change in how they play (tests/digests.tests).
- Notes that are too hot get quieter and don't stutter.
- All 128 keys are in tune, and have no pulse at a note's end.
- The melody's counts don't depend on the accompaniment. Nor do its sparks, if taking the accompaniment out renumbers the notes.
- The audio has a sharp click for each spark at the right time, and is the same for any size of block. Each block gives its longest sparks, and a `Player` does finish.
- Setting up a show succeeds, and making a report never panics.
- A plain reader has to find the same notes, lines and bars in random MIDI files (tests/reading.tests). That covers finding the ticks and tempos, which note-offs match, what each controller does, and each line's part and pin. Other tests say which files are refused. None of the files came from a real sequencer.
- Each pulse is counted in the right bar, and each bar has the right average spark.

slow/importer.sh runs each example on this page as a separate program, checks what it prints, and proves it. It takes a minute or two the first time.

## The fine print
### What happens to a pulse
| A pulse is | When |
|-|-|
| nudged later | Its tower is firing or resting, an earlier pulse of its part is still waiting, or it's accompaniment and the melody is about to fire. |
| narrowed | It's in a window where its tower's notes ask for more heat than the allowance. |
| weakened | Its part's reserve in the supply, or the melody's, is less than half full, or holds less than the pulse needs. |
| dropped | It can't be nudged far enough, a nudge would hold up its note's next pulse, there's no heat left, or its note is left out. |

### Choosing a tower
A note is free unless you pin it. A free note goes to the tower that would be under less strain while it sounds, counting the notes that are pinned there, even those that start later. But free melody ignores pinned accompaniment, so pin both to keep them apart. A pinned note plays on its tower, however strained that is.

```stet
import show/sparktowers { Note, Performance }

fn main() {
  // The left tower calls, and the right answers. A Performance gives each spark, with no audio.
  var performance = Performance([
    Note { start: 0, length: 4000, key: 69, pin: :left },
    Note { start: 4000, length: 4000, key: 69, pin: :right },
  ])

  while performance.next() is some(spark) { Console.print("{spark.start}: {spark.tower}") }
}
```

```text
0: left
2272: left
4000: right
6272: right
```

A tower has eight voices for each part, which notes take in order of their starts, and then of the score. A note is left out if it finds no voice on a tower that it may use, and `performance.left_out` lists those notes.

### Counting altered pulses
`Block.altered` counts a fired pulse in the block that holds its start. It counts a dropped one no earlier than it's due, and at most `max_nudge + full_width + rest` later, on whichever tower's sum is larger. That's 850 µs on the default rig. A player isn't finished until it has counted the last drop, so a show may end in silence.

`tally()` counts each kind of change for each part. In mid-show it can be well ahead of the blocks, because it has every drop that has been decided. A left-out note's pulses are there from the start, and the towers decide others a window ahead, or further across a silence.

### The rig
Pass your own rig and sample rate as in `Player(notes, Rig { left: Limits { allowance: 2500 } }, 44_100)`. Times are in microseconds.

| Setting | Default | Meaning |
|-|-|-|
| `Limits.full_width` | 100 | A pulse's width at velocity 127 |
| `Limits.rest` | 150 | The least time between two pulses |
| `Limits.allowance`, `window` | 5,000 in 50,000 | The most time that the tower is on, in any window |
| `Limits.max_nudge` | 600 | The longest that a pulse may wait |
| `Limits.reach` | 1.5 | A full pulse's spark, in meters |
| `Supply.reserve` | 4,000 | The charge that's stored for each part, as time at full strength |
| `Supply.recharge` | 120 | The charge that's put back in each millisecond |

Each number's range is in its type, so check one from outside with `Key.of(n)`, `Micros.of(n)` and so on.

### MIDI files
A line is the notes of one channel in one track, and both count from 1. At first every line is free. Channel 10 (drums) is muted, the first other line is melody, and the rest are accompaniment.

```stet
import io
import show/sparktowers { Piece }

fn main() {
  // This fails with a Refusal, which prints as a reason that a composer can understand.
  var piece = Piece.read(io.read("tune.mid"))

  // Give the flute the tune, on the right tower. Pinning a line to `none` frees it again.
  for line in copy piece.lines {
    if line.name == "Flute" {
      piece.assign(line.track, line.channel, :melody)
      piece.pin(line.track, line.channel, :right)
    }
  }

  // To hear the piece, give `piece.notes()` to a Player.
  for bar in piece.report() {
    meters = bar.melody.average_length.to_fixed(2)
    Console.print("bar {bar.number}: {bar.melody.counts.altered} altered, sparks of {meters} m")
  }
}
```

Run `stet needs --fix` first, so that the program may read the file. For a tune of one easy note, it prints:

```text
bar 1: 0 altered, sparks of 1.50 m
```

`assign` makes a line `:melody`, `:accompaniment` or `:muted`. `report` plays the piece as one unbroken show, so heat and charge carry over from bar to bar. A pulse belongs to the bar in which it's due, and a dropped one counts as a spark of 0 m.

The package reads Standard MIDI Files of formats 0 and 1. It uses their notes, tempos, time signatures and track names, the sustain pedal (controller 64), "reset all controllers" (121), and the controllers that end notes (120 and 123 to 127). It skips every other event, even volume and pitch bend. NOTES.md says exactly when a note ends.

It refuses a file that's cut short or malformed, is format 2, or has SMPTE timing, a tempo of 0, or a time signature with no beats or a beat shorter than a 64th. It also refuses a piece of over 24 hours or 100,000 bars, and a part or a pin for a line that isn't listed.

The reader has these limits:
- MIDI ports are ignored, so one track's pedal or "all notes off" works on the same channel of another port.
- "All notes off" doesn't change which note-offs match. So if a key is struck again before the ended note's own note-off is read, that note-off ends the new note.
- If the ended note never gets a note-off, it takes that of a later note of no length whose note-off is written first. That key then sticks.

### Speed and memory
On one core, an hour of six voices (7.4 million pulses) plays in about two seconds, and all 32 voices play some 300 times faster than real time. A MIDI file of a million notes is read in under a second, and its report takes about as long as playing it. The scripts in test/ measure these.

The towers look a window ahead, so with a window of many seconds, some blocks take much longer than the rest. Those include the first, and the first after a long silence, but a long window can also slow a block in mid-show with no silence at all.

Each block and each bar looks at every note that's sounding, even one that's left out. So 182,000 notes at once cost about 1.5 ms a block, and 50,000 that are held through 100,000 bars take about half a minute to report on. Setting up panics if a score asks for over 2^56 pulses, which takes more than 180,000 notes of the top key that each last a year.

All memory is taken while setting up, and it grows with the window. That hour of six voices takes 22 MB on the default rig. With the longest window, of 60 s, it takes 105 MB for an allowance of 6 s, and about 700 MB for an allowance of 60 s with no rest. On that last rig, an hour of all 32 voices takes 4.5 GB.
