# Notes

## Open questions about the spec
- **Should a song stay over once another is added after it?** The rule goes by the set list as it
  stands. If a song is added to the medley during the break, the playing song no longer has a stop
  after it. So it takes requests again until `n` is pressed, though it may have ended.

## Rules that must always hold
1. No song that's still to come is in a key that takes its melody outside its singer's present
   range.
2. A key that I pinned stays put until I unpin it.
3. No other choice of keys that keeps the started ones costs less under the band's table of key
   changes, counting the join out of the playing song.
4. Every guest's request is in the set list or shown waiting, until I delete it.
5. Every jolt in tempo or meter inside a medley is flagged.
6. The cue sheet gives the players the same songs, order and keys as the screen. The screen never
   differs in those from the sheet that I last wrote without saying so.
7. My work is never lost without my being told. When I quit after changing the gig, either its file
   holds it or it's printed.
8. `b` never adds a song that's still to come in the same medley. That's counted from the selected
   row, or from the playing song if the selection is above it or in its outermost medley.
9. A started song keeps its key, its sung notes and its number until I take its start back.
10. Starting a song changes no key, and never puts the cue sheet out of date.
11. A song that has been played never takes a new request.
12. A swap changes no other row's song, place or pin.
13. A refused swap changes nothing.
14. `c` never destroys a file that isn't a cue sheet.
15. Rewriting a song in another key of the same kind, with its melody untouched, never changes which
    keys its singer can sing it in.
16. A song that may be over, because the band stops after it, never takes a new request.

## Other rules
- A medley can hold another, and keys are chosen across the whole of the outermost one.
- If a pin and a singer's range disagree on a song that's still to come, neither gives way. The
  change that would cause it is refused, and the message names the song.
- A jolt is any change of meter, or a change of tempo beyond the band's limit.
- Keys are major or minor, so a song in another scale goes under the nearer of those.
- A melody may be sung in any octave that fits. The smallest move is taken, and the notes are shown.
- A melody moves with its written key even if the same form changes the title, meter, tempo or
  singer. One that's retyped with the same notes counts as untouched.
- A song with no singer is an instrumental, and may go into any key. To limit it, pin it, or list
  the instrument as a singer.
- A song has one singer. For two, list it under two titles. Titles and singers' names are unique,
  whatever their case, and a search ignores accents too. If two titles differ only in accents, the
  one that's typed comes first, and answers a request.
- In a search, punctuation with no space beside it may be typed as a space or left out, and a word
  begins after it. Signs such as + count as punctuation, but pictures such as ♥ don't. A typed Đ
  finds d and dj too. Of several whole titles, the very one that's typed comes first, then those
  with its punctuation, and then those with its accents.
- Only a search ignores punctuation or takes d for Đ. So "Oj Moravo" is another title than
  "Oj, Moravo", and `r` still offers it last, as a song that's not in the songbook.
- A song that's too wide for its singer may be in the songbook, but not in the set list, unless it
  was started there before the range was narrowed.
- A song that's in the set list, or a singer who has songs, can't be deleted.
- Of equally cheap choices, the one whose keys are nearest to the written ones is taken.
- The band stops between outermost medleys and around a song that's in none. There, a change of key
  is free and nothing is a jolt.
- A tempo jolts if the faster song is more than the limit above the slower. That starts at 15%.
  Tempos are compared as numbers, even across a change of meter.
- A cost is from 0 to 99, a tempo from 1 to 999, the tempo limit from 0 to 999%, and a note from C0
  to B9. A new table favors the same key, fourths, fifths, and relative and parallel keys.
- A key is shown in its usual spelling, so Gb becomes F#.
- In a form, a key with a small first letter and no `m` is refused, and both spellings are offered.
  `am` is Am. A range may have small letters, and in a gig's file `a` is A major.
- A swapped row keeps its number, medley and pin, and stays selected. The swap is refused, naming
  the song, if the old one has been started or the new one has no key that fits there. That's said
  on Enter, so `s` opens the search on any song. A swap answers no waiting request.
- Swapping a song for itself changes nothing and says nothing, even if it has been started.
- A guest may ask for a song that isn't in the songbook. It waits until that's added.
- A request for the selected song is answered by it, with Enter or `b`, so several guests can share
  one playing. Failing that, `b` shares the song's first playing below the selected row in the same
  outermost medley, but Enter adds another. Page 4 says beforehand which playing `b` will share, and
  numbers the first one anywhere below the selection if either key would add the song.
- If the selected row is in the playing song's outermost medley, or is that medley's end, `b` looks
  for a playing to share from the playing song down, that one included. The selected song still
  comes first, and a song that's added still goes below the selection.
- If the selected row is above the playing song, Enter, `b` and page 4's hints go by the playing
  song instead. The hints also number the latest playing that's over, if the song has one.
- A playing song that has a stop after it, or is the set list's last, may be over. In the three
  rules above, Enter and `b` pass over it as they do a played song, and page 4 says so. It's still
  shown as playing, and keeps its requests.
- A request on a started song is listed as playing or played, and can't be sent back to waiting.
- When a song is taken out or swapped out, its requests wait again. Only a waiting one can be
  deleted.
- Requests follow a song's new title, whatever case and accents they were typed in, and take the
  songbook's spelling when one is slotted in.
- The smoothest place for a request has the fewest jolts, then the lowest cost, and then is soonest.
  Between the same two songs, it stays out of an inner medley.
- The last song that was started is playing, and those before it are played. `n` selects the song
  that it starts, and a gig opens with its playing song selected. `n`, `N` and `X` stay on the page,
  and `N` and `X` leave the selection alone. Each is refused if it has nothing to do.
- Starting isn't pinning. A song that's taken back has the pin that it had, and its key is chosen
  afresh. If it would have no key, `N` or `X` is refused whole, and the message names the song.
- An edit is refused, naming the song, if it would remove, pin or unpin a started song, or put
  another before it. Medleys may change around started songs, and those may step in or out of one.
- Once any playing of a song has been started, its written key, singer and melody can't change. Its
  title, meter and tempo can, and so can its singer's name and range.
- A gig's file has each started song's number, key and sung notes. If those don't match the song's
  place, pin, key and melody, it isn't a valid gig.
- While a song is playing, every page has a line with it and the next one, their keys, and any stop
  or jolt between them. If there's no next one, it says just "last song". Titles are shortened to
  fit, the longer one first. It takes its room from the page, and never from a warning.
- Undo goes back 500 changes, within one run. Taking a request, pinning a key, a swap, and `n`, `N`
  or `X` are each such a change.
- A change is saved within a quarter of a second, or at once if Ctrl-Z suspends the program. If that
  fails, the screen says NOT SAVED and it's tried again. If it still fails at the end, the gig is
  printed as JSON, and the exit code is 1 unless a signal ended the program. Once that last save has
  begun, signals don't interrupt it.
- If a run changed the gig, even by a change that was undone, its last save reads the file again. A
  missing one is written again. One that holds anything but this gig is left alone, and that save
  fails. The same gig in any layout will do, even after a save has failed, unless that very save put
  it there. A run that changed nothing, and had no save fail, doesn't look.
- A file that another program has changed meanwhile, or that isn't a valid gig, is never
  overwritten.
- The cue sheet's file is replaced each time that it's written, and lists the waiting requests too.
  It can't be the gig's own file. If that one is missing, `c` saves the gig first.
- `c` replaces an ordinary file only if, at that moment, it's empty or its whole first line is
  CUE SHEET. That line may end in CR LF. Any other file is left alone, and the message names it.
- Every page says "Cue sheet out of date" while the sheet's file, as it was found at the start or
  last written by `c`, differs from what `c` would write now in more than the waiting requests. Only
  `c` writes it, and what other programs do to it meanwhile isn't noticed. Nothing is said of a file
  that's missing, can't be read as UTF-8 text, isn't one that `c` may replace, or is the gig's own.
- Once `c` has found something else in the sheet's file, that isn't called out of date. For rule 6,
  the warning then says that the set list differs from the last cue sheet.
- Page 6 shortens a title only as far as it must for each song's key, meter and tempo to show. The
  singer may then be cut off. The written and printed sheets keep whole titles.
