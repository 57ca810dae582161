# Reviews

## 2027-01-07, at d8b189f
**No bug found.**

### What I tried
All on the built program, in a terminal.
- 1,500 random runs of up to 400 steps, on screens from 1 by 1 to 200 by 60, with swaps, starts,
  requests, edits to songs, singers and costs, and undo. None panicked. Each final sheet agreed with
  a separate solver on order, ranges, pins, started keys, lowest cost and the number of jolts.
- Swaps on a requested song, on a started one, for a song that's already there in another row, and
  with the mouse. A second `b` during one song. Narrowing a started song's singer, and then `X`.
- Pasted tabs, line breaks, escapes and emoji, and a medley named like the sheet's waiting heading.
- A gig that's empty, cut short, doubled, piped in, behind a link or changed during a run, or that
  has a byte-order mark or a repeated field. A cue sheet that's linked to the gig. Two copies on one
  file, and closing the terminal just after a change.
- A medley of 2,000 songs. `b` from the top took 2.4 s, and each other key under 0.1 s. With 300
  songs, nothing was slow.

### For the owner to decide
Each of these follows the ticket or NOTES.md, but could hurt. I saw each in the demo. Worst first:
1. **Should `c` refuse to replace another gig?** Copy gig.json to old.json, and start with
   `gig.json --cues old.json`. The screen says "Cue sheet out of date. Press c to write it again",
   and `c` replaces that gig with the sheet, for good. Only the open gig's own file is protected.
2. **Should a gig that can't be saved go to a spare file?** While it's open, add just a newline to
   its file, and then take a request. The screen says NOT SAVED, and no key saves it elsewhere.
   Quitting prints the gig, to be copied from the terminal. Closing the terminal instead loses the
   request, and would lose every change since the last save.
3. **Should a song count as over during the break?** Press `n` three times. Oj, Moravo ends Welcome,
   and stays "playing" until the next medley starts. Take a request for it in that break, and press
   `b`. The request goes on song 3 and stops waiting, so the guest never hears it. `w` is refused,
   though `u` works. Page 4 says "which is playing" beforehand. Since the last ticket, `b` also does
   this when Welcome's end is selected.
4. **Should the sheet's file be watched, and remembered with the gig?** In two cases, the last sheet
   differs from the screen with no warning, which rule 6 by itself would rule out:
   - Start with `--cues s.txt`, press `c` and quit. Start without `--cues`, and take a song out.
   - Open two gigs in one folder, and press `c` in each. The first says nothing, though
     cue-sheet.txt is now the second's.
5. **Should `s` on a heading or an end open something that takes the typing?** It does nothing, as
   the ticket asks, so a title that's typed without looking runs as commands. On the last row, `s`
   and then "niska" starts song 1. A `d` in the title would dissolve a medley or take out a song.
