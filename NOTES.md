# Notes

## Rules that must always hold
1. No song that's still to come is in a key that takes its melody outside its singer's present
   range.
2. A key that I pinned stays put until I unpin it.
3. No other choice of keys that keeps the started ones costs less under the band's table of key
   changes, counting the join out of the playing song.
4. Every guest's request is in the set list or shown waiting, until I delete it.
5. Every jolt in tempo or meter inside a medley is flagged.
6. The cue sheet gives the players the same songs, order and keys as the screen. The screen never
   differs in those from the sheet that I last wrote without saying so.
7. My work is never lost without my being told. When I quit after changing the gig, either its file
   holds it or it's printed.
8. `b` never adds a song that's still to come in the same medley. That's counted from the selected
   row, or from the playing song if the selection is above it or in its outermost medley.
9. A started song keeps its key, its sung notes and its number until I take its start back.
10. Starting a song changes no key, and never puts the cue sheet out of date.
11. A song that has been played, or that may be over because the band stops after it, never takes a
    new request.
12. A swap changes no other row's song, place or pin, and a refused swap changes nothing.
13. `c` never destroys a file that isn't a cue sheet.
14. Rewriting a song in another key of the same kind, with its melody untouched, never changes which
    keys its singer can sing it in.

## Other rules

### Songs and singers
- Titles and singers' names are unique, whatever their case. Punctuation counts, so "Oj Moravo" is
  another title than "Oj, Moravo".
- A song has one singer. For two, list it under two titles.
- A song with no singer is an instrumental, and may go into any key. To limit it, pin it, or list
  the instrument as a singer.
- A song that's too wide for its singer may be in the songbook, but not in the set list, unless it
  was started there before the range was narrowed.
- A song that's in the set list, or a singer who has songs, can't be deleted.
- A melody moves with its written key even if the same form changes the title, meter, tempo or
  singer. One that's retyped with the same notes counts as untouched.
- Keys are major or minor, so a song in another scale goes under the nearer of those. A key is shown
  in its usual spelling, so Gb becomes F#.
- A small first letter is refused only in a form's key that has no `m`, and both spellings are then
  offered. So `am` is Am, `g3-c5` is G3-C5, and in a gig's file `a` is A major.
- A cost is from 0 to 99, a tempo from 1 to 999, the tempo limit from 0 to 999%, and a note from C0
  to B9.

### Keys and jolts
- A medley can hold another, and keys are chosen across the whole of the outermost one. The band
  stops between outermost medleys and around a song that's in none. There, a change of key is free
  and nothing is a jolt.
- A new table favors the same key, fourths, fifths, and relative and parallel keys. Of equally cheap
  choices, the one whose keys are nearest to the written ones is taken.
- A melody may be sung in any octave that fits. The smallest move is taken, and the notes are shown.
- If a pin and a singer's range disagree on a song that's still to come, neither gives way. The
  change that would cause it is refused, and the message names the song.
- A tempo jolts if the faster song is more than the limit above the slower. That starts at 15%.
  Tempos are compared as numbers, even across a change of meter.

### Searching
- Punctuation with no space beside it may be typed as a space or left out, and a word begins after
  it. Signs such as + count as punctuation, but pictures such as ♥ don't. A typed Đ finds d and dj.
- Of several whole titles, the very one that's typed comes first, then those with its punctuation,
  and then those with its accents.

### Requests
- A guest may ask for a song that isn't in the songbook. `r` offers what was typed as its last
  choice, unless a title differs from that only in case and accents. The request waits until the
  song is added.
- Requests follow a song's new title, whatever case and accents they were typed in, and take the
  songbook's spelling when one is slotted in.
- Enter and `b` go by the selected row, or by the playing song if the selection is above it. If that
  row has the song and can take a request, both put the request there, so several guests can share a
  row. Otherwise Enter adds the song just below that row, and `b` shares a row as rule 8 asks,
  taking the first. With none to share, `b` adds the song at the smoothest place further down the
  same outermost medley, or where Enter would if that place isn't in a medley.
- The smoothest place has the fewest jolts, then the lowest cost, and then is soonest. Between the
  same two songs, it stays out of an inner medley.
- Page 4 says beforehand what Enter and `b` will do. It numbers the song's latest played row, its
  playing row if that may be over, the row that `b` will share, and its first row anywhere further
  down if either key would add the song.
- A request on a started song is listed as playing or played, even if that song may be over, and
  can't be sent back to waiting.
- When a song is taken out, its requests wait again. Only a waiting one can be deleted.

### Swaps
- A swap is refused, naming the song, if the old one has been started or the new one has no key that
  fits there. That's said on Enter, so `s` opens the search on any song.
- A swap answers no waiting request. Swapping a song for itself changes nothing and says nothing,
  even if it has been started.

### Started songs
- `n` selects the song that it starts, and a gig opens with its playing song selected. `n`, `N` and
  `X` stay on the page, and `N` and `X` leave the selection alone. Each is refused if it has nothing
  to do.
- A song that's taken back has the pin that it had, and its key is chosen afresh. If it would have
  no key, `N` or `X` is refused whole, and the message names the song.
- An edit is refused, naming the song, if it would remove, pin or unpin a started song, or put
  another before it. Medleys may change around started songs, and those may step in or out of one.
- Once a song has been started in any row, its written key, singer and melody can't change. Its
  title, meter and tempo can, and so can its singer's name and range.
- While a song is playing, every page has a line with it and the next one, their keys, and any stop
  or jolt between them. If there's no next one, it says just "last song". Titles are shortened to
  fit, the longer one first. It takes its room from the page, and never from a warning.

### Undo and saving
- Undo goes back 500 changes, within one run. Taking a request, pinning a key, a swap, and `n`, `N`
  or `X` are each such a change.
- A change is saved within a quarter of a second, or at once if Ctrl-Z suspends the program. If that
  fails, the screen says NOT SAVED and it's tried again. If it still fails at the end, the gig is
  printed as JSON, and the exit code is 1 unless a signal ended the program. Once that last save has
  begun, signals don't interrupt it.
- A file that another program has changed meanwhile, or that isn't a valid gig, is never
  overwritten.
- If a run changed the gig, even by a change that was undone, or had a save fail, its last save
  reads the file again. A missing one is written again, and one that holds anything but this gig
  makes that save fail. The same gig in any layout will do, unless a save that failed put it there.
  Any other run doesn't look.
- A gig's file has each started song's number, key and sung notes. If those don't match the song's
  place, pin, key and melody, it isn't a valid gig.

### The cue sheet
- The sheet lists the waiting requests too. Page 6 shortens a title only as far as it must for each
  song's key, meter and tempo to show, and may then cut off the singer.
- `c` replaces an ordinary file only if, at that moment, it's empty or its whole first line is
  CUE SHEET, which may end in CR LF. Any other file is left alone, and the message names it. The
  sheet can't go in the gig's own file, and if that one is missing, `c` saves the gig first.
- The sheet is out of date while its file, as it was found at the start or last written by `c`,
  differs from what `c` would write now in more than the waiting requests. Nothing is said of a file
  that's missing, can't be read as UTF-8 text, isn't one that `c` may replace, or is the gig's own.
  Once `c` has found something else in the file, the warning says instead that the set list differs
  from the last cue sheet.
