# Notes

## Rules that must always hold
1. A tower always gets its minimum rest between the end of one pulse and the start of the next.
2. A tower is never on for longer than its allowance in any window, wherever that window starts.
3. The towers never take more from the supply than it has.
4. The melody plays exactly as it would with no accompaniment. So accompaniment never borrows heat or charge that the melody might want, even if it goes silent as a result.
5. An accompaniment pulse is never stronger than a melody pulse of its width would be at that moment, whether or not a melody note is sounding.
6. Nudging a pulse never shifts the later pulses of its note, so a note stays in tune and in time. A nudged pulse never keeps its tower busy past the time that its note's next pulse is due.
7. Pulses of one part that are due on a tower in the same microsecond take their turns in the score's order.
8. A pinned note never sparks on the other tower.
9. Every pulse that's nudged, narrowed, weakened or dropped is counted once in the tally, and in exactly one block, which never reports it before it's due. Each count, added up over a piece's bars, is the final tally's.
10. Playing allocates nothing, and sounds the same however it's cut into blocks.
11. Every note of a MIDI file starts and ends within a microsecond of its exact time, however often the tempo changes.
12. Any bytes at all are read or refused, and never crash or hang the reader.

## Other rules that a user would notice
These are the ones that neither SPEC.md nor README.md gives. Those marked "(owner)" were the owner's decisions.

### Choosing a tower
- A note stays on one tower. Its strain there is its share of the tower's time or of its allowance, whichever is larger.
- The left tower wins a near tie, where the strains are within a part in ten billion. So on equal towers, a lone free tune stays on the left, and is narrowed there even while the right is cold (owner). On unequal towers, each of its notes goes where it's less of a strain, which can be the right.
- The melody is divided before the accompaniment. No voice is saved for a pinned note, so free notes that come before it can leave it out.
- A pinned note stops counting toward its tower's strain once it's left out, and the notes that kept out of its way stay where they are. Accompaniment never counts a melody note that's left out.

### Pulses
- A note asks for a pulse at its start and once each period after it, but not at its end. A note of no length does nothing.
- A nudged pulse is placed and narrowed as usual, and only then dropped if it would hold up its note's next. It's never narrowed or nudged further just to fit.
- A spark's length goes as the square root of its width times its strength, and its click is as loud as it's long.
- A click stays above half of its peak for about 70 µs, or for two or three samples at rates too low to show that.

### Heat and charge
- The towers start cold, and the supply full. Each tower has its own allowance and one length of window, and only the supply is shared (owner).
- A pulse's heat is its width, however weak it is. It counts in full in any window that it starts in, even if it ends after that window, so a tower can narrow pulses that would have fitted.
- Notes that ask for too much heat are all narrowed in proportion, so that they get quieter and don't stutter, however short they are. A pulse gets the least share of any window that it's in, so the notes up to a window before and after a hot passage are quieter too. A share can outlast its window by a sixteenth. Pulses that will be dropped for want of time still count as asking.
- No pulse is narrowed to under a microsecond. Where its share is less than that, notes can still run out of heat and fall silent.
- An accompaniment pulse has the lesser of the strengths that its own reserve and the melody's would give it. It pays from its own, and only for the strength that it gets. The melody never uses the accompaniment's reserve.
- A pulse that finds the supply empty is still fired, with a spark of no length. It counts as weakened, and not as dropped (owner).

### MIDI files
- These files are refused as malformed, since notes may have been lost or could be misread: no tracks, more tracks than the header gives, format 0 with several tracks, and a track that lacks its end-of-track event or goes on after it (owner).
- These are read, since they have only one meaning: running status that carries on past a meta or system exclusive event, and a header, tempo or time signature with extra bytes at its end (owner).
- Unknown chunks are skipped. So are any bytes after the last track that don't make a whole chunk, even if they begin like another track (owner). One stray byte before an extra track hides it in this way, so that file isn't refused, and the track's notes are lost.
- A piece begins in 4/4 at 500,000 µs per quarter note, and ends with its longest track.
- The limit of 24 hours, and whether a bar starts before the piece ends, go by exact times and not rounded ones.
- A bar can start between two ticks. Of several bars that start in the same microsecond, the last gets that microsecond's pulses.
- Of several tempos or time signatures at one tick, the last one counts. A bad one is refused even so.
- A time signature in mid-bar starts a new bar, even if it's the same as the one before.
- A line has its track's first name, even if that's empty.
- A line's pin and its part don't change each other, so a muted line can be pinned, and keeps its pin.
- The demo saves its sound at 48 kHz, or at 24 or 12 kHz if the show is too long for a WAV file to hold that (over about 6 or 12 hours).

### When a MIDI note ends
- A note-on puts a key down in its line, until each note-on has had a note-off or a controller brings the key up. A note ends when its key is struck again or comes up, or with the piece.
- If its channel's pedal is down as the key comes up, a note sounds on until the pedal lifts. The pedal works from any track, even a muted line's. Controller 121, with any value, does just what setting the pedal to 0 does.
- Controllers 120 and 123 to 127, from any track and with any value, bring up every key of their channel, however often it was pressed. They leave the pedal down, and it still holds those notes, except that 120 ends all the channel's notes at once.
- At one tick, those controllers come first, so they spare a note that starts there. The notes come next, and then the pedal.
- Where a note-off has no earlier note-on to match, and a note-on of that key follows it at the same tick, that note-on is read first. Any other unmatched note-off is ignored. But if the line has more note-offs than note-ons for that key in all, every unmatched one is ignored, since some files put a spare one before a real note. Such a key can still stick, if it also has a note of no length whose note-off is written first.
- A note is omitted if its start and end round down to the same microsecond. It isn't counted in its line, and a line with only such notes isn't listed.
