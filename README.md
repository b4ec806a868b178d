# Singing Spark Towers
Hear how a tune will fare on a pair of musical spark coils. Each spark is a click, and rapid clicks make a pitch. Give this Stet package your notes, and it divides them between two simulated towers and returns stereo audio, the sparks' lengths, and a count of the pulses that it had to alter.

## Using it
Add it to your program with `stet add PATH/TO/THIS/FOLDER show/sparktowers`.

```stet
import show/sparktowers { Note, Performance, Player }

fn main() {
  // Times are in microseconds. Keys and velocities are MIDI's, so 60 is middle C.
  var notes = [48, 52, 55, 58].map(key => Note { start: 0, length: 1_000_000, key, part: :accompaniment })
  notes.push(Note { start: 250_000, length: 500_000, key: 84 })

  var player = Player(notes), left = [F32(0); 256], right = [F32(0); 256], longest = 0.0
  while not player.is_finished() {
    block = player.play(edit left, edit right)  // Send these to your speakers, at 48 kHz.
    longest = max(longest, max(block.longest_left, block.longest_right))
  }

  Console.print("{player.performance.tally().altered()} pulses altered, sparks up to {longest} m")

  // Or look at each spark, with no audio.
  var performance = Performance(notes)
  while performance.next() is some(spark) and spark.start < 1000 {
    Console.print("{spark.tower}: note {spark.note}, {spark.start - spark.due} us late")
  }
}
```

To hear the demo, build it with `stet build demo/main.stet -o tmp/demo` and run `tmp/demo`. It plays "In the Hall of the Mountain King" until the towers struggle, draws the sparks, and saves towers.wav.

## What happens to a pulse
| It's | When |
|-|-|
| nudged later | its tower is firing or resting, an earlier pulse of its part is still waiting, or it's accompaniment and the melody is about to fire |
| narrowed | it's in a window where its tower's notes ask for more heat than the allowance |
| weakened | its part's reserve in the supply, or the melody's, is less than half full, or holds less than the pulse needs |
| dropped | it can't be nudged far enough, there's no heat left, or its note starts while 16 of its part are sounding. `performance.left_out` lists such notes |

`tally()` counts each of these for each part. The accompaniment only gets the time, heat and charge that the melody leaves, so the melody plays exactly as it would alone.

### Finding the bars that suffer
`Block.altered` counts a pulse that's fired in the block that holds its start. It counts a dropped one, of either part or of a left-out note, no earlier than it's due. That can be late by at most `max_nudge + full_width + rest`, on whichever tower's sum is larger, which is 850 µs on the default rig. A player isn't finished until it has counted the last drop, so a show may end in silence. The blocks add up to the final tally.

A tally that's read in mid-show holds the sparks that have been fired, and every drop that has been decided, even if it isn't due yet. A left-out note's pulses are all there from the start. The towers decide others as they plan, which is a window ahead, or further across a silence. So a tally can be well ahead of the blocks, and is never behind them.

## The rig
Pass your own as in `Player(notes, Rig { left: Limits { allowance: 2500 } }, 44_100)`. Times are in microseconds.

| Setting | Default | Meaning |
|-|-|-|
| `Limits.full_width` | 100 | A pulse's width at velocity 127 |
| `Limits.rest` | 150 | The least time between two pulses |
| `Limits.allowance`, `window` | 5,000 in 50,000 | The most time that the tower is on, in any window |
| `Limits.max_nudge` | 600 | The longest that a pulse may wait |
| `Limits.reach` | 1.5 | A full pulse's spark, in meters |
| `Supply.reserve` | 4,000 | The charge that's stored for each part, as time at full strength |
| `Supply.recharge` | 120 | The charge that's put back in each millisecond |

Each number's range is in its type. Check one from outside with `Key.of(n)`, `Micros.of(n)` and so on.

On one core, an hour of six voices (7.4 million pulses) plays in about two seconds, and all 32 voices play some 300 times faster than real time. test/long_show.stet measures this. The towers look a window ahead, so with a window of many seconds, the first block takes longer than the rest, as does the first after a long silence. Each block also looks at every note that's sounding, even one that's left out, so 182,000 at once cost about 1.5 ms a block.

Memory is all taken while setting up, and grows with the window. That hour of six voices takes 22 MB on the default rig. With the longest window, of 60 s, it takes 105 MB with an allowance of 6 s, and about 700 MB with no rest and an allowance of 60 s. On that last rig, an hour of all 32 voices takes 4.5 GB.

## How sure it is
**Proved, for every score and rig.** The laws are in proved.stet, and hold for a `Player` as they do for a `Performance`.
- **Rest and heat.** A tower's sparks are at least its rest apart. It's on for no longer than its allowance in any window, even one that cuts through a pulse.
- **A show doesn't stop short.** Once it's set up, playing never panics, every call returns, and a `Performance` comes to its last spark. So the interlock, which still checks each pulse, never trips. `play` does have to be given two buffers of the same size, and at most 2^56 frames in all.
- **Accompaniment gives way.** Two scores with the same melody notes, at the same positions in their lists, give the very same melody sparks, whatever their accompaniment.
- **Accompaniment sags with the melody.** No accompaniment spark is stronger than a melody spark of its width would have been in its place.
- **A nudge shifts nothing else.** Every spark is due a whole number of periods after its note's start, and before its end. It starts no earlier than that, and no later than `max_nudge` and half a period allow.
- **The supply.** No run of sparks takes more than both reserves hold, plus what's put back meanwhile.
- **The counts.** Each part's counts of intact, nudged, narrowed and weakened pulses are those of its sparks. At the end, the sparks and the dropped pulses add up to just what the score asked for.
- **Blocks.** A `Player` fires the same sparks as a `Performance`, for blocks of any sizes, and each in the block that holds its time.
- **Drops are counted when they're due.** At the end of any block, the counts so far add up to the altered sparks that have been fired, plus some dropped pulses. Those are no more than the drops that are due, and no fewer than those that have been due for `max_nudge + full_width + rest`. Once the player is finished, the sum is the final tally's.
- **Memory.** `Player.play` never allocates or frees, and `Performance.next` never allocates.

**Only tested.** The proofs would allow a scheduler that dropped pulses for no reason. They end at the sparks, and take each key's period, and so how many pulses are due by a given time, from the code's own table. So these are left to tests:
- Which tower gets each note, and that a pulse is altered only for the reasons above. Another schedule might alter fewer. tests/model.tests compares every spark and count with a plain scheduler that shares no code with the real one, on crowded, sparse and slow random scores. That also covers a spark's wanted width, its length, and which part a dropped pulse is counted for.
- That notes which are too hot get quieter and don't stutter.
- That each key is in tune, and has no pulse at a note's end, which are tried for all 128.
- That the melody's counts don't depend on the accompaniment, and nor do its sparks if taking the accompaniment out renumbers the notes.
- The audio: it has a click for each spark, at that spark's time, ends with the last click or the last drop, and is the same for any size of block.
- That a click is sharp, at any sample rate.
- That setting up succeeds. It's checked at run time that a score asks for at most 2^56 pulses.

slow/importer.sh checks that a program which imports the package can be proved too. That takes a minute or two the first time.

The sound and the sparks' lengths are plausible, but weren't measured against a real coil.
