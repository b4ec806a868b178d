# Notes

## Open questions about the spec
- **How far does accompaniment give way?** It's taken in the strictest sense: the melody can't tell that the accompaniment is there. So accompaniment never borrows heat or charge that the melody might want, even if it goes silent as a result.
- **What is heat?** It's taken to be the time that a tower is switched on. Each tower has its own allowance and one length of window, and only the supply is shared.
- **What are the towers' numbers?** The spec gives none, so they're all settings, with defaults that suit a medium-sized show coil.

## Rules that must always hold
1. A tower always gets its minimum rest between the end of one pulse and the start of the next.
2. A tower is never on for longer than its allowance in any window, wherever that window starts.
3. The melody plays exactly as it would with no accompaniment.
4. Nudging a pulse never shifts the later pulses of its note, so a note stays in tune and in time.
5. The towers never take more from the supply than it has.
6. Every pulse that's nudged, narrowed, weakened or dropped is counted, once.
7. Playing allocates nothing, and sounds the same however it's cut into blocks.
