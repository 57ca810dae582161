import /src/samples { gig_of, key }
import /src/screens { Screen, clear_line, down }

fn after_typing(keys: Str) -> Screen {
  var screen = Screen.of(gig_of(["Moravac"]))
  screen.press("2{keys}")
  screen
}

test "a song is added in its place by title, and its keys are shown" {
  screen = after_typing("aMesečina\rdm\r2/4\r132\rzoran\rD4-F5\r")
  expect screen.selection == "Mesečina Zoran D4-F5 Dm 2/4 132"
  expect screen.shows("Zoran can sing it in Gm G#m Am Bbm.")
}

test "a song with no singer and no melody is an instrumental" {
  expect after_typing("aČačak\rD\r2/4\r152\r\r\r").selection == "Čačak - D 2/4 152"
}

test "each mistake is explained" {
  expect after_typing("aX\r{each("H", "h")}\r2/4\r100\r\r\r").shows("Key must be A to G")
  expect after_typing("aX\rC\r7\r100\r\r\r").shows("Meter must be a time signature")
  expect after_typing("aX\rC\r2/4\r{each("0", "1000", "fast")}\r\r\r").shows("Tempo must be")
  expect after_typing("aX\rC\r2/4\r100\rCeca\rC4-C5\r").shows("Singer isn't on the Singers page")
  expect after_typing("aX\rC\r2/4\r100\r\rC4-C5\r").shows("Singer is needed")
  expect after_typing("aX\rC\r2/4\r100\rMira\r\r").shows("Melody must be a low note")
  expect after_typing("amoravac\rC\r2/4\r100\r\r\r").shows("There's already a song called")
}

test "a key with a small letter and no m is refused, with both spellings" {
  (typed, major, minor) = each(("a", "A", "Am"), ("f#", "F#", "F#m"))
  screen = after_typing("aKolo\r{typed}\r2/4\r100\r\r\r")
  expect screen.shows("type {major} for major or {minor} for minor")
  expect screen.shows("Title Kolo") and screen.shows("Key {typed} ") and screen.shows("Tempo 100")
  expect screen.state.gig() == gig_of(["Moravac"])
}

test "a capital letter or an m leaves no doubt" {
  (typed, meant) = each(("A", "A"), ("Am", "Am"), ("am", "Am"))
  expect after_typing("aKolo\r{typed}\r2/4\r100\r\r\r").selection == "Kolo - {meant} 2/4 100"
}

test "in every song's form, a key is taken only if its spelling says whether it's minor" {
  set_time_limit(120s)
  note = each("A", "B", "C", "D", "E", "F", "G") + each("", "#", "b")
  (is_small, suffix) = (each(true, false), each("", "m"))
  typed = "{if is_small { note.lower_ascii() } else { copy note }}{suffix}"
  screen = after_typing(
    each(
      "aKolo\r{typed}\r2/4\r100\r\r\r",
      "jjje{clear_line}Kolo\t{clear_line} {typed} \t\t\t\t\r",
      "rKolo{down}\rKum\r\r\r{typed}\r2/4\r100\r\r\r",
    )
  )

  entered = screen.state.gig().songbook.song("Kolo")?.key
  if is_small and suffix == "" {
    expect entered is none and screen.shows("type {note} for major or {note}m for minor")
  } else {
    expect entered == key("{note}{suffix}")
  }
}

test "a song that's too wide for its singer is marked" {
  expect after_typing("j").shows("Too wide for Mira in any key")
}

test "editing a song changes it in the set list" {
  screen = after_typing("jjje{clear_line}Brzi Moravac\t{clear_line}D\t\t\t\t\r")
  expect screen.songs() == "Brzi Moravac D" and screen.selection.contains("Brzi")
}

test "a song can be deleted only if it isn't in the set list" {
  expect after_typing("jjjd").shows("Not changed. The set list needs the song Moravac.")
  expect not after_typing("d").shows("Ajde Jano")
}
