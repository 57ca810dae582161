# Notes

## Open questions about the spec
- **Can a medley hold another medley?** "Nests them into medleys" may mean that. Here it can, and
  keys are chosen across the whole of the outermost one.
- **What if a pin and a singer's range disagree?** Neither gives way. The change that would cause
  it is refused, and the message names the song.
- **What is a jolt?** Here, any change of meter, or a change of tempo beyond the band's limit.

## Rules that must always hold
1. No song is put in a key that takes its melody outside its singer's range.
2. A key that I pinned stays put until I unpin it.
3. No other choice of keys costs less under the band's table of key changes.
4. Every guest's request is in the set list or shown waiting, until I delete it.
5. Every jolt in tempo or meter inside a medley is flagged.
6. The cue sheet gives the players the same songs, order and keys as the screen.
7. My work is never lost without my being told.
