# Reviews

## 2027-01-07, at d8b189f
**No bug found.**

### What I tried
All on the built program, in a terminal.
- 1,500 random runs of up to 400 steps, on screens from 1 by 1 to 200 by 60, with swaps, starts,
  requests, edits to songs, singers and costs, and undo. None panicked. Each final sheet agreed with
  a separate solver on order, ranges, pins, started keys, lowest cost and the number of jolts.
- Swaps on a requested song, on a started one, for a song that's already there in another row, and
  with the mouse. A second `b` during one song. Narrowing a started song's singer, and then `X`.
- Pasted tabs, line breaks, escapes and emoji, and a medley named like the sheet's waiting heading.
- A gig that's empty, cut short, doubled, piped in, behind a link or changed during a run, or that
  has a byte-order mark or a repeated field. A cue sheet that's linked to the gig. Two copies on one
  file, and closing the terminal just after a change.
- A medley of 2,000 songs. `b` from the top took 2.4 s, and each other key under 0.1 s. With 300
  songs, nothing was slow.

### For the owner to decide
Each of these follows the ticket or NOTES.md, but could hurt. I saw each in the demo. Worst first:
1. **Should `c` refuse to replace another gig?** Copy gig.json to old.json, and start with
   `gig.json --cues old.json`. The screen says "Cue sheet out of date. Press c to write it again",
   and `c` replaces that gig with the sheet, for good. Only the open gig's own file is protected.
2. **Should a gig that can't be saved go to a spare file?** While it's open, add just a newline to
   its file, and then take a request. The screen says NOT SAVED, and no key saves it elsewhere.
   Quitting prints the gig, to be copied from the terminal. Closing the terminal instead loses the
   request, and would lose every change since the last save.
3. **Should a song count as over during the break?** Press `n` three times. Oj, Moravo ends Welcome,
   and stays "playing" until the next medley starts. Take a request for it in that break, and press
   `b`. The request goes on song 3 and stops waiting, so the guest never hears it. `w` is refused,
   though `u` works. Page 4 says "which is playing" beforehand. Since the last ticket, `b` also does
   this when Welcome's end is selected.
4. **Should the sheet's file be watched, and remembered with the gig?** In two cases, the last sheet
   differs from the screen with no warning, which rule 6 by itself would rule out:
   - Start with `--cues s.txt`, press `c` and quit. Start without `--cues`, and take a song out.
   - Open two gigs in one folder, and press `c` in each. The first says nothing, though
     cue-sheet.txt is now the second's.
5. **Should `s` on a heading or an end open something that takes the typing?** It does nothing, as
   the ticket asks, so a title that's typed without looking runs as commands. On the last row, `s`
   and then "niska" starts song 1. A `d` in the title would dissolve a medley or take out a song.

## 2027-01-07, at 6dba2a4
A second review, of what the one above didn't try. **One small bug, which loses nothing.**

### Bug: after a failed save, quitting reports a failure though the file holds the gig
- **Input.** Open a fresh copy of the demo as gig.json. In another shell, run `echo >> gig.json`.
  Press `j` and `p`, and wait a second, until NOT SAVED shows. Press `u`, and then `q`.
- **The right answer** is exit code 0, with nothing printed, since the file holds this very gig.
  NOTES.md says that after a change, even one that was undone, the last save reads the file again,
  and "the same gig in another layout will do". It does exit 0 if the newline is added after `u`, or
  if `u` comes before the save is tried.
- **What it did.** It printed the gig as JSON, said "can't save the gig, so it's printed above:
  another program has changed the file", and exited 1.
- It also happens with no other program, when there's no room to write. Leave out the `echo`, start
  it after `trap '' XFSZ; ulimit -f 8`, and press the same keys. The file is still the demo, byte
  for byte, but the gig is printed and the exit code is 1.

### What I tried
All on the built program, in a terminal.
- 2,000 random gigs with nested and empty medleys, pins, started songs and tables full of ties. A
  separate solver agreed on the tie-break toward the written keys, on which playing `b` shares, and
  on the row that `b` adds a song at. `n` never changed the sheet.
- Building a gig from nothing, each page at 40 by 12 or 60 by 16, and typing ahead just after the
  last row, or the only medley, is taken out.
- Titles and guests with invalid UTF-8, or with invisible, combining or direction characters. Each
  gig opened again.
- `--cues` aimed at a pipe, a folder, a full device, a missing folder, a dangling link and a hard
  link to the gig. The gig's folder missing at the start, or moved away and put back during a run.
- Saving while a key is held, keeping a private file private, Ctrl-Z and `fg` in a search, and
  opening the JSON that's printed after a failed save, which gave the same sheet.
- A songbook of 3,000 songs, with 200 requests for unknown ones. A key took 10 ms in the search and
  60 ms on page 4, and a full undo history took 270 MB. Also 200 nested medleys.

### For the owner to decide
None of these breaks a written rule, but each could hurt. I saw each in the demo. Worst first:
1. **Should a song's melody move when its written key is changed?** On page 2, change just the key
   of Makedonsko devojče from C to A, as for a new chart. Its melody stays G3-C5, with nothing said,
   though in A it's E3-A4. The sheet then has it in A as "Mira G3-C5", which really takes her three
   semitones below her range. README.md says to give the melody in the written key, but the form
   shows that hint only while the field is blank. Leaving it alone is right if the key was a typo.
2. **Should `u` say what it undid?** It says only "Undone.", and the last change may not be the one
   that the leader has in mind.
   - Press `+` on Ajde Jano by mistake, take a request, and press `u` to mend the key. The pin stays
     and the request goes. After the next change, even `n`, `U` can't bring it back.
   - Press `n` four times, `+` on Ajde Jano, and `n`, which starts it in Cm. Then `u`, `u` and `n`
     have it playing in Bm, and the next key is chosen to follow Bm, while the band is in Cm.
3. **Should a search ignore punctuation?** "Jovano Jovanke" and "oj moravo" find nothing, for want
   of the comma, and nor does "durdevdan", since Đ is only "dj". Such a request waits as "not in the
   songbook", even while that song is playing, and Enter offers to add the song a second time.
