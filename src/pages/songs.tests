import /src/by_hand { singable_keys }
import /src/cue_sheet
import /src/demo
import /src/drawn
import /src/music { Key }
import /src/samples { gig_of, key }
import /src/screens { Screen, clear_line, down }

fn after_typing(keys: Str) -> Screen {
  var screen = Screen.of(gig_of(["Moravac"]))
  screen.press("2{keys}")
  screen
}

test "a song is added in its place by title, and its keys are shown" {
  screen = after_typing("aMesečina\rdm\r2/4\r132\rzoran\rD4-F5\r")
  expect screen.selection == "Mesečina Zoran D4-F5 Dm 2/4 132"
  expect screen.shows("Zoran can sing it in Gm G#m Am Bbm.")
}

test "a song with no singer and no melody is an instrumental" {
  expect after_typing("aČačak\rD\r2/4\r152\r\r\r").selection == "Čačak - D 2/4 152"
}

test "each mistake in a song's form is explained" {
  expect after_typing("aX\r{each("H", "h")}\r2/4\r100\r\r\r").shows("Key must be A to G")
  expect after_typing("aX\rC\r7\r100\r\r\r").shows("Meter must be a time signature")
  expect after_typing("aX\rC\r2/4\r{each("0", "1000", "fast")}\r\r\r").shows("Tempo must be")
  expect after_typing("aX\rC\r2/4\r100\rCeca\rC4-C5\r").shows("Singer isn't on the Singers page")
  expect after_typing("aX\rC\r2/4\r100\r\rC4-C5\r").shows("Singer is needed")
  expect after_typing("aX\rC\r2/4\r100\rMira\r\r").shows("Melody must be a low note")
  expect after_typing("amoravac\rC\r2/4\r100\r\r\r").shows("There's already a song called")
}

test "a key with a small letter and no m is refused, with both spellings" {
  (typed, major, minor) = each(("a", "A", "Am"), ("f#", "F#", "F#m"))
  screen = after_typing("aKolo\r{typed}\r2/4\r100\r\r\r")
  expect screen.shows("type {major} for major or {minor} for minor")
  expect screen.shows("Title Kolo") and screen.shows("Key {typed} ") and screen.shows("Tempo 100")
  expect screen.state.gig() == gig_of(["Moravac"])
}

test "a key with a capital letter or an m is taken as typed" {
  (typed, meant) = each(("A", "A"), ("Am", "Am"), ("am", "Am"))
  expect after_typing("aKolo\r{typed}\r2/4\r100\r\r\r").selection == "Kolo - {meant} 2/4 100"
}

test "in every song's form, a key is taken only if its spelling says whether it's minor" {
  set_time_limit(120s)
  note = each("A", "B", "C", "D", "E", "F", "G") + each("", "#", "b")
  (is_small, suffix) = (each(true, false), each("", "m"))
  typed = "{if is_small { note.lower_ascii() } else { copy note }}{suffix}"
  screen = after_typing(
    each(
      "aKolo\r{typed}\r2/4\r100\r\r\r",
      "jjje{clear_line}Kolo\t{clear_line} {typed} \t\t\t\t\r",
      "rKolo{down}\rKum\r\r\r{typed}\r2/4\r100\r\r\r",
    )
  )

  entered = screen.state.gig().songbook.song("Kolo")?.key
  if is_small and suffix == "" {
    expect entered is none and screen.shows("type {note} for major or {note}m for minor")
  } else {
    expect entered == key("{note}{suffix}")
  }
}

test "a song that's too wide for its singer is marked" {
  expect after_typing("j").shows("Too wide for Mira in any key")
}

test "editing a song changes it in the set list" {
  screen = after_typing("jjje{clear_line}Brzi Moravac\t{clear_line}D\t\t\t\t\r")
  expect screen.songs() == "Brzi Moravac D" and screen.selection.contains("Brzi")
}

test "a song can be deleted only if it isn't in the set list" {
  expect after_typing("jjjd").shows("Not changed. The set list needs the song Moravac.")
  expect not after_typing("d").shows("Ajde Jano")
}

// The demo, once Makedonsko devojče has been given this key, and this melody if there is one.
fn rewritten(written: Str, melody: Str? = none) -> Screen {
  var screen = Screen.demo()
  retyped = if melody is some(notes) { "{clear_line}{notes}" } else { "" }
  screen.press("2jjjje\t{clear_line}{written}\t\t\t\t{retyped}\r")
  screen
}

test "the melody moves with the key, as one change" {
  var screen = rewritten("A")
  expect screen.selection == "Makedonsko devojče Mira E3-A4 A 7/8 126"
  expect screen.shows("The melody moved with the key, and is now E3-A4.")
  expect screen.shows("Mira can sing it in C Db D.") and screen.keys() == demo.keys
  sheet = cue_sheet.text(screen.state.plan.value).words().list().join(" ")
  expect sheet.contains("6 Makedonsko devojče D 7/8 126 Mira A3-D5 A -- Kolos")
  screen.press("u")
  expect screen.state.gig() == demo.gig()
}

test "a melody moves with its key by the shorter way, and down for a tritone" {
  (written, melody) = each(("F", "C4-F5"), ("F#", "C#3-F#4"))
  expect rewritten(written).selection == "Makedonsko devojče Mira {melody} {written} 7/8 126"
}

test "a melody that's changed along with its key is as typed" {
  screen = rewritten("A", "A3-D5")
  expect screen.selection.contains("A3-D5 A ") and not screen.shows("moved")
  expect screen.keys() == "Dm Dm F F#m F#m A A A A"
}

test "the melody stays on a switch between major and minor" {
  screen = rewritten("Am")
  expect screen.selection.contains("G3-C5 Am ") and not screen.shows("moved")
  expect screen.keys() == "Dm Dm F Em Em Am A A A"
}

test "a pinned song keeps its pin under a new written key, which can't be of the other kind" {
  var screen = Screen.demo()
  screen.press("{"j".repeat(demo.makedonsko)}p2jjjje\t{clear_line}A\t\t\t\t{clear_line}g3-c5\r")
  expect screen.selection == "Makedonsko devojče Mira E3-A4 A 7/8 126"
  screen.press("1")
  expect screen.selection.contains("Makedonsko devojče Mira D*")
  expect screen.shows("Pinned. Written in A. Mira sings A3-D5. Fits C Db D.")
  screen.press("2e\t{clear_line}Am\t\t\t\t\r")
  expect screen.shows("Makedonsko devojče is pinned to D, so it has to be major.")
}

test "a melody may move as far as C0 or B9, and no further" {
  (melody, written, moved) = each(
    ("D0-D1", "Bb", some("C0-C1")),
    ("D0-D1", "A", none),
    ("A8-A9", "D", some("B8-B9")),
    ("A8-A9", "Eb", none),
  )

  var screen = rewritten("C", melody)
  before = copy screen.state.gig()
  screen.press("e\t{clear_line}{written}\t\t\t\t\r")
  notes = moved else {
    expect screen.shows("Not changed. In {written}, the melody of Makedonsko devojče would pass C0")
    expect screen.state.gig() == before and screen.state.form is not none
    return
  }

  expect screen.shows("and is now {notes}.")
}

test "whatever else is edited, a new key of the same kind leaves the singer her keys" (
  seed: u64,
  pick: u8,
  tonic: u8,
) {
  set_time_limit(120s)
  gig = drawn.gig(seed)
  at = pick % gig.songbook.songs.size
  was = gig.songbook.songs[at]
  written = Key { ..was.key, tonic: tonic % 12 }
  (suffix, tempo) = each(("", was.tempo), ("2", 90))

  // Another singer might not manage a pin, so only a song that's not in the set list gets one.
  var meant = copy was
  if edit meant.singing is some(singing) and not gig.lineup.has_song(was.title) {
    singing.singer = each("Mira", "Zoran")
  }

  var screen = Screen.of(gig)
  screen.state.song = at
  singer = meant.singing?.singer else ""
  screen.press("2e{suffix}\t{clear_line}{written}\t\t{clear_line}{tempo}\t{clear_line}{singer}\t\r")
  book = screen.state.gig().songbook
  now = book.song("{was.title}{suffix}") else panic("the edit was refused")
  expect now.key == written and now.tempo == tempo
  expect Set.of(singable_keys(book, now)) == Set.of(singable_keys(book, meant))
}
