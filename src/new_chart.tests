// Changes a song's written key on page 2, as for a new chart.
import ./by_hand { singable_keys }
import ./cue_sheet
import ./demo
import ./drawn
import ./music { Key }
import ./screens { Screen, clear_line }

// The demo, once Makedonsko devojče has been given this key, and this melody if there is one.
fn rewritten(key: Str, melody: Str? = none) -> Screen {
  var screen = Screen.demo()
  retyped = if melody is some(notes) { "{clear_line}{notes}" } else { "" }
  screen.press("2jjjje\t{clear_line}{key}\t\t\t\t{retyped}\r")
  screen
}

test "the melody moves with the key, as one change" {
  var screen = rewritten("A")
  expect screen.selection == "Makedonsko devojče Mira E3-A4 A 7/8 126"
  expect screen.shows("The melody moved with the key, and is now E3-A4.")
  expect screen.shows("Mira can sing it in C Db D.") and screen.keys() == demo.keys
  sheet = cue_sheet.text(screen.state.plan.value).words().list().join(" ")
  expect sheet.contains("6 Makedonsko devojče D 7/8 126 Mira A3-D5 A -- Kolos")
  screen.press("u")
  expect screen.state.gig() == demo.gig()
}

test "it goes the shorter way, and down for a tritone" {
  (key, melody) = each(("F", "C4-F5"), ("F#", "C#3-F#4"))
  expect rewritten(key).selection == "Makedonsko devojče Mira {melody} {key} 7/8 126"
}

test "a melody that's changed too is as typed" {
  screen = rewritten("A", "A3-D5")
  expect screen.selection.contains("A3-D5 A ") and not screen.shows("moved")
  expect screen.keys() == "Dm Dm F F#m F#m A A A A"
}

test "the melody stays on a switch between major and minor" {
  screen = rewritten("Am")
  expect screen.selection.contains("G3-C5 Am ") and not screen.shows("moved")
  expect screen.keys() == "Dm Dm F Em Em Am A A A"
}

test "a pinned song keeps its pin under a new written key, which can't be of the other kind" {
  var screen = Screen.demo()
  screen.press("{"j".repeat(demo.makedonsko)}p2jjjje\t{clear_line}A\t\t\t\t{clear_line}g3-c5\r")
  expect screen.selection == "Makedonsko devojče Mira E3-A4 A 7/8 126"
  screen.press("1")
  expect screen.selection.contains("Makedonsko devojče Mira D*")
  expect screen.shows("Pinned. Written in A. Mira sings A3-D5. Fits C Db D.")
  screen.press("2e\t{clear_line}Am\t\t\t\t\r")
  expect screen.shows("Makedonsko devojče is pinned to D, so it has to be major.")
}

test "a melody may move as far as C0 or B9, and no further" {
  (melody, key, moved) = each(
    ("D0-D1", "Bb", some("C0-C1")),
    ("D0-D1", "A", none),
    ("A8-A9", "D", some("B8-B9")),
    ("A8-A9", "Eb", none),
  )

  var screen = rewritten("C", melody)
  before = copy screen.state.gig()
  screen.press("e\t{clear_line}{key}\t\t\t\t\r")
  notes = moved else {
    expect screen.shows("Not changed. In {key}, the melody of Makedonsko devojče would pass C0")
    expect screen.state.gig() == before and screen.state.form is not none
    return
  }

  expect screen.shows("and is now {notes}.")
}

test "whatever else is edited, a new key of the same kind leaves the singer her keys" (
  seed: u64,
  pick: u8,
  tonic: u8,
) {
  set_time_limit(120s)
  gig = drawn.gig(seed)
  at = pick % gig.songbook.songs.size
  was = gig.songbook.songs[at]
  key = Key { ..was.key, tonic: tonic % 12 }
  (suffix, tempo) = each(("", was.tempo), ("2", 90))

  // Another singer might not manage a pin, so only a song that's not in the set list gets one.
  var meant = copy was
  if edit meant.singing is some(singing) and not gig.lineup.has_song(was.title) {
    singing.singer = each("Mira", "Zoran")
  }

  var screen = Screen.of(gig)
  screen.state.song = at
  singer = meant.singing?.singer else ""
  screen.press("2e{suffix}\t{clear_line}{key}\t\t{clear_line}{tempo}\t{clear_line}{singer}\t\r")
  book = screen.state.gig().songbook
  now = book.song("{was.title}{suffix}") else panic("the edit was refused")
  expect now.key == key and now.tempo == tempo
  expect Set.of(singable_keys(book, now)) == Set.of(singable_keys(book, meant))
}
