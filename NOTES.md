# Notes

## Open questions about the spec
Should "all notes off" (controllers 120 and 123 to 127) also settle the note-offs of the notes that it ends? The ticket on stuck notes has note-ons and note-offs match by themselves alone, and that's followed. It leaves two rare cases:
- If the key is struck again before the ended note's own note-off is read, that note-off ends the new note. At one tick, the new note then has no length.
- If the ended note never gets a note-off, it takes that of a later note of no length that's written backward, whose key then sticks.

## Rules that must always hold
1. A tower always gets its minimum rest between the end of one pulse and the start of the next.
2. A tower is never on for longer than its allowance in any window, wherever that window starts.
3. The melody plays exactly as it would with no accompaniment.
4. Nudging a pulse never shifts the later pulses of its note, so a note stays in tune and in time. A nudged pulse never keeps its tower busy past the time that its note's next pulse is due.
5. The towers never take more from the supply than it has.
6. Every pulse that's nudged, narrowed, weakened or dropped is counted, once.
7. Playing allocates nothing, and sounds the same however it's cut into blocks.
8. An accompaniment pulse is never stronger than a melody pulse of its width would be at that moment, whether or not a melody note is sounding.
9. No block reports a pulse before it's due, and every altered pulse is reported in exactly one block.
10. Every note of a MIDI file starts and ends within a microsecond of its exact time, however often the tempo changes.
11. Any bytes at all are read or refused, and never crash or hang the reader.
12. Each count, added up over the bars, is the final tally's.
13. A pinned note never sparks on the other tower.
14. A score with no pinned notes plays exactly as it did before there were pins, except where rules 4 and 15 say otherwise.
15. Pulses of one part that are due on a tower in the same microsecond take their turns in the score's order.

## Other rules that a user would notice
The owner has decided these:
- The melody plays exactly as it would alone. So accompaniment never borrows heat or charge that the melody might want, even if it goes silent as a result.
- Heat is the time that a tower is on. Each tower has its own allowance and one length of window, and only the supply is shared.
- The towers' numbers are settings, with the defaults in README.md.
- A lone tune doesn't take turns on the towers. Unless it's pinned, it stays on the left, and is narrowed there even while the right is cold.
- A spark of no length counts as weakened, and not as dropped.
- The left tower wins a near tie: strains within a part in ten billion are tied.
- A score may ask for up to 2^56 pulses, which is over 180,000 notes of the top key that each last a year. Setting up a larger one panics.
- Free melody keeps out of the way of pinned melody only. Free accompaniment counts the pinned notes of both parts.
- A pinned note plays on its tower, however strained that is. If that tower's 8 voices for its part are in use, it's left out, even if the other has room.
- These MIDI files are refused as malformed, since notes may have been lost or could be misread: no tracks, more tracks than the header gives, format 0 with several tracks, and a track that lacks its end-of-track event or goes on after it.
- These are read, since they have only one meaning: running status that carries on past a meta or system exclusive event, and a header, tempo or time signature with extra bytes at its end.
- Once all the tracks that a file's header gives have been read, any last bytes that don't make a whole chunk are ignored, even if they begin like another track.

The rest are:
- A note asks for a pulse at its start and once each period after it, but not at its end. A note of no length does nothing.
- A note stays on one tower. For a free note, that's the one that would be under less strain, in time or heat, while it sounds. Each tower has 8 voices for each part.
- Notes take voices in turn: the melody first, and within a part by start and then by position in the score. No voice is saved for a pinned note, so free notes that come before it can leave it out.
- A pinned note counts toward its tower's strain even before its turn. If it's then left out, it stops counting, and the notes that kept out of its way stay where they are. Accompaniment never counts a melody note that's left out.
- A pulse is only ever nudged later, and by no more than half of its note's period.
- A nudged pulse is placed and narrowed as usual, and only then dropped if it would hold up its note's next. It's never narrowed or nudged further just to fit.
- Notes that ask for too much heat are all narrowed in proportion, so that they get quieter and don't stutter, however short they are. A pulse gets the least share of any window that it's in, so the notes up to a window before and after a hot passage are quieter too. A share can outlast its window by a sixteenth. Pulses that will be dropped for want of time still count as asking.
- No pulse is narrowed to under a microsecond. Where its share is less than that, notes can still run out of heat and fall silent.
- A pulse's heat is its width, however weak it is. One that finds the supply empty still counts as fired, with a spark of no length.
- An accompaniment pulse has the lesser of the strengths that its own reserve and the melody's would give it. It pays from its own, and only for the strength that it gets. The melody never uses the accompaniment's reserve.
- A spark's length goes as the square root of its width times its strength, and its click is as loud as it's long.
- A click stays above half of its peak for about 70 µs, or for two or three samples at rates too low to show that.
- The towers start cold, and the supply full.

For a MIDI file:
- Controller 120 ends the notes that the pedal is holding, but leaves the pedal down.
- A note has no length if its start and end round down to the same microsecond. It isn't counted in its line, and a line with only such notes isn't listed.
- The limit of 24 hours, and whether a bar starts before the piece ends, go by exact times and not rounded ones.
- A bar can start between two ticks. Of several bars that start in the same microsecond, the last gets that microsecond's pulses.
- Of several tempos or time signatures at one tick, the last one counts. A bad one is refused even so.
- A time signature in mid-bar starts a new bar even if it's the same as the one before.
- A track's first name counts even if it's empty.
- Lines start free. A line's pin and its part don't change each other, so a muted line can be pinned, and keeps its pin.
- The demo saves its sound at 48 kHz, or at 24 or 12 kHz if the show is too long for a WAV file to hold that (over about 6 or 12 hours).
