# Reviews

## 2027-01-08, at 5776362
Times are in microseconds. Unless it says otherwise, a note is free melody at velocity 127, on the default rig.

### What was tried
All but the demo went through a separate program that imports the package.
- 1,500 random scores with pins, ties, full voices and extreme rigs. The towers and the left-out notes matched a model in exact fractions. The melody played as it does alone, and pinning each note where it had gone changed nothing. Some were played at 8 to 384 kHz in blocks of 1 to 5,000 frames, with the same audio, and the right totals and longest sparks.
- 1,000 random MIDI files with pedals, changes of tempo and meter, padding, text that looks like a track, and runs of `assign` and `pin`. Their lines, notes and bars matched a separate reader, and each bar's counts matched the sparks.
- A file that's cut at every byte and then padded, one that's given twice, and one inside another's unknown chunk.
- A million pinned lines, a million notes at once, 500,000 notes under one pedal, and 24 hours on one tower. Each took under 6 s.
- README's three examples, and the demo on empty, drums-only, missing and wrong files, and on names with control characters.

### Bug: a nudge can shift the later pulses of its own note
**Input.** Both towers have a `rest` of 1,000. Key 45 is from 0 for 1,000, which is one pulse. Key 81 is from 550 for 200,000. Both are pinned left.

**The right answer.** Only key 81's first pulse collides with anything, and played alone, all its 176 pulses are intact. SPEC.md says that "nudging one pulse never shifts the later pulses of that note", as does rule 4 in NOTES.md. So none of its later pulses should start late.

**What it did.** The first pulse is nudged from 550 to 1,100, and pushes the next 15. They're due at 1,686, 2,822, 3,959 and so on, and start at 2,200, 3,300, 4,400 and so on, up to 17,600. So for that stretch the note fires at 909 Hz and not 880. The tally has 16 nudged.

On the default rig it takes a high note, and was seen from key 101 up. With key 108 from 56 in place of key 81, one later pulse is shifted, and with key 114 from 86, 27 are. Neither is ever nudged when it's alone.

It's a small bug: the due times stay put, and each late pulse is counted and within the limit on a nudge. Mending it may conflict with rule 14, that scores with no pins play as before. If the owner only meant that due times never move, then it's rule 4's words that need mending.

### For the owner to decide
These are gaps that README.md or NOTES.md already names.
1. **Free melody can silence pinned accompaniment while the other tower is idle.** This is NOTES.md's open question. Key 83 and accompaniment key 55, pinned left, are from 0 for 1,000,000. The melody goes left too, and all 196 accompaniment pulses are dropped. With no pin, all 196 are intact. TICKET.md would have the melody keep out of the way, but rule 3 forbids that.
2. **Free notes can leave a pinned note out, though there's room for them all.** Key 84, pinned left, and keys 36 to 43 are from 0 for 1,000,000. Key 60, pinned right, is from 500,000 for 500,000. The eight free notes all go right, so key 60 is left out while the left has seven spare voices.
3. **A note stutters if its share of the heat is under a microsecond a pulse.** With an allowance of 50, a second of key 96 loses 1,094 of its 2,094 pulses, in silences of up to 27 ms.
4. **"All notes off" is skipped without a warning.** In a file of 20 s, a note that only controller 123 ends, at 0.5 s, sounds for all 20 s.
5. **One stray byte hides an extra track.** A file with a whole track more than its header gives is refused. With one `00` before that track, it's read, and the track's notes are lost without a warning.
