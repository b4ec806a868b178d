# Reviews

## 2027-01-08, at 5776362
Times are in microseconds. Unless it says otherwise, a note is free melody at velocity 127, on the default rig.

### What was tried
All but the demo went through a separate program that imports the package.
- 1,500 random scores with pins, ties, full voices and extreme rigs. The towers and the left-out notes matched a model in exact fractions. The melody played as it does alone, and pinning each note where it had gone changed nothing. Some were played at 8 to 384 kHz in blocks of 1 to 5,000 frames, with the same audio, and the right totals and longest sparks.
- 1,000 random MIDI files with pedals, changes of tempo and meter, padding, text that looks like a track, and runs of `assign` and `pin`. Their lines, notes and bars matched a separate reader, and each bar's counts matched the sparks.
- A file that's cut at every byte and then padded, one that's given twice, and one inside another's unknown chunk.
- A million pinned lines, a million notes at once, 500,000 notes under one pedal, and 24 hours on one tower. Each took under 6 s.
- README's three examples, and the demo on empty, drums-only, missing and wrong files, and on names with control characters.

### Bug: a nudge can shift the later pulses of its own note
**Input.** Both towers have a `rest` of 1,000. Key 45 is from 0 for 1,000, which is one pulse. Key 81 is from 550 for 200,000. Both are pinned left.

**The right answer.** Only key 81's first pulse collides with anything, and played alone, all its 176 pulses are intact. SPEC.md says that "nudging one pulse never shifts the later pulses of that note", as does rule 4 in NOTES.md. So none of its later pulses should start late.

**What it did.** The first pulse is nudged from 550 to 1,100, and pushes the next 15. They're due at 1,686, 2,822, 3,959 and so on, and start at 2,200, 3,300, 4,400 and so on, up to 17,600. So for that stretch the note fires at 909 Hz and not 880. The tally has 16 nudged.

On the default rig it takes a high note, and was seen from key 101 up. With key 108 from 56 in place of key 81, one later pulse is shifted, and with key 114 from 86, 27 are. Neither is ever nudged when it's alone.

It's a small bug: the due times stay put, and each late pulse is counted and within the limit on a nudge. Mending it may conflict with rule 14, that scores with no pins play as before. If the owner only meant that due times never move, then it's rule 4's words that need mending.

### For the owner to decide
These are gaps that README.md or NOTES.md already names.
1. **Free melody can silence pinned accompaniment while the other tower is idle.** This is NOTES.md's open question. Key 83 and accompaniment key 55, pinned left, are from 0 for 1,000,000. The melody goes left too, and all 196 accompaniment pulses are dropped. With no pin, all 196 are intact. TICKET.md would have the melody keep out of the way, but rule 3 forbids that.
2. **Free notes can leave a pinned note out, though there's room for them all.** Key 84, pinned left, and keys 36 to 43 are from 0 for 1,000,000. Key 60, pinned right, is from 500,000 for 500,000. The eight free notes all go right, so key 60 is left out while the left has seven spare voices.
3. **A note stutters if its share of the heat is under a microsecond a pulse.** With an allowance of 50, a second of key 96 loses 1,094 of its 2,094 pulses, in silences of up to 27 ms.
4. **"All notes off" is skipped without a warning.** In a file of 20 s, a note that only controller 123 ends, at 0.5 s, sounds for all 20 s.
5. **One stray byte hides an extra track.** A file with a whole track more than its header gives is refused. With one `00` before that track, it's read, and the track's notes are lost without a warning.

## 2027-01-08, again, at 0cb2108
The units and defaults are as above. A note is from 0 for 1,000,000 unless it says otherwise, and notes are in the score's order.

### What was tried
This looked where the first review didn't, through another program that imports the package, and through the demo.
- Exact ties: octaves in both orders, and unisons of up to eight notes.
- 1,500 random scores, with each pulse's width checked against its share of the heat. In seven, up to three accompaniment pulses got less than that or were dropped. It looks like gap 3 above.
- The audio's pitch, peak and offset, at six rates from 8 to 384 kHz. Five keys were in tune to half a cent, and nothing clipped. A Player that's copied in mid-show, or given empty blocks, sounds the same.
- The slowest block of 64 frames, with 200,000 crowded notes, a million tiny ones, and an hour of accompaniment under a hot melody. None took over 120 µs. A year of silence was fine too.
- The demo through a pipe and a link, on its own WAV, twice at once, with nowhere to save, and on a show just too long for 48 kHz.
- `stet release` on a copy, which passed.

### Bug: tied pulses of an octave ignore the score's order, which can drop half of a note
**Input.** Keys 102, 104 and 90. Key 104 takes the right tower, and the other two share the left.

**The right answer.** Keys 102 and 90 are an octave apart, so every other pulse of key 102 is due with one of key 90, at 0, 675, 1,351 and so on. NOTES.md says that "pulses go in the order that they're due, and then in the order of their notes in the score". So key 102 should fire on time at each tie, key 90 should be nudged by 172, and nothing should be dropped. That's just what happens if key 90 starts at 1.

**What it did.** Key 102 wins the tie at 0, and key 90 wins all the rest. Key 102 can't wait that long, so 1,479 of its 2,960 pulses are dropped.

At ordinary pitches, the wrong note is nudged. With keys 81, 83 and 69, two sparks on the left both have a `due` of 2,272, and key 69's starts then while key 81's waits until 2,496. Key 81 is nudged 439 times and key 69 once, where it should be 0 and 440. It depends on the keys: 72 and 60, both pinned left, do follow the score.

It's a small bug. Drops were seen from key 101 up, and they're all counted. Mending it changes how scores with no pins play, so it conflicts with rule 14, and the owner may prefer to reword the rule on ties.

### For the owner to decide
These follow from rules that README.md, NOTES.md or an earlier ticket gives.
1. **A note of no length sticks its key down, if its note-off is written first.** In a file of 20 s, key 69 has an off and then an on at 0, and an ordinary note from 0.5 s to 1 s. It sounds for all 20 s, with 8,800 pulses and not 220. The ticket on MIDI said to ignore a note-off when the key is up. README.md leaves that out, and by its words ("while its note-ons outnumber its note-offs") this key would come up.
2. **A pedal can hold a note to the end without a warning.** In a file of 20 s, a note sounds throughout if its pedal is lifted at 0.5 s only by "reset all controllers" (121). So does one whose channel number is pedaled by a track on another MIDI port.
3. **A pulse that only starts in a window counts there in full.** With a `full_width` of 2,000, a recharge of 2,000, and a window and an allowance of 5,000, a tower can't overheat. Key 69 would be on for at most 4,455 of any window, yet all its 440 pulses are narrowed to 1,666.
4. **A long window can stall a block in mid-show.** With a window of 60 s, the default allowance, and keys 100 to 115 for five minutes, five blocks of 64 frames took longer than they last. The worst took 0.3 s, at two minutes in. README.md warns of slow blocks after a long silence, but this score has no rests.
5. **On unequal towers, a lone tune can go right.** With README's `Rig { left: Limits { allowance: 2500 } }`, key 60 and then key 64, each for 100,000, both play on the right. That's the rule on strain, but NOTES.md also says that a lone tune "stays on the left".
