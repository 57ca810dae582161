import /src/gig { Gig }
import /src/samples { gig_of }
import /src/screens { Screen, clear_line, down, escape }

test "each song is shown with its key, and each jolt is flagged" {
  screen = Screen.demo()
  expect screen.shows("│ ♥ Đurđevdan Boban Dm 4/4 96 0")
  expect screen.shows("│ │ Užičko kolo - A* 2/4 140 0")
  expect screen.shows("Oj, Moravo Zoran F 2/4 104 1 ! meter")
  expect screen.shows("♥ 2 waiting: Mesečina (Baba Rada), Svilen konac (Teča Mile)")
}

test "the selected song or medley is described" {
  var screen = Screen.demo()
  expect screen.shows("This medley has 3 songs and 1 jolt.")
  screen.press("jjjk")
  expect screen.shows("Written in Am. Boban sings C3-F4. Fits Dm Ebm Em Fm F#m.")
  expect screen.shows("From Dm: same key.") and screen.shows("For Kum Pera.")
}

expect Screen.of(Gig {}).shows("The set list is empty.")

test "keys are chosen again after each move" {
  var screen = Screen.of(gig_of(["Užičko kolo", "[Dance", "Moravac", "]"]))
  screen.press("jjpkk")
  expect screen.songs() == "Užičko kolo A, Moravac G"
  screen.press("J")
  expect screen.songs() == "Užičko kolo G, Moravac G" and screen.selection.contains("Užičko")
  screen.press("K]")
  expect screen.songs() == "Moravac G, Užičko kolo A" and screen.selection.contains("Užičko")
}

test "+ and - pin a song a semitone away, as far as its singer can go" {
  var screen = Screen.of(gig_of(["Ajde Jano"]))
  screen.press("+++")
  expect screen.shows("Ajde Jano Mira Em*")
  expect screen.shows("Not changed. Ajde Jano, pinned to Fm, would leave Mira's range.")
  screen.press("-")
  expect screen.shows("Mira Ebm*") and not screen.shows("Not changed")
  screen.press("p")
  expect screen.shows("Mira Dm 7/8")
}

test "a request is shown waiting once its song is removed" {
  var screen = Screen.demo()
  screen.press("jjd")
  expect screen.shows("3 waiting") and not screen.songs().contains("Đurđevdan")
}

test "changes can be undone and redone, until there's a new one" {
  var screen = Screen.of(gig_of(["Moravac", "Užičko kolo"]))
  screen.press("jdd")
  expect screen.shows("The set list is empty.")
  screen.press("uuu")
  expect screen.songs() == "Moravac G, Užičko kolo A" and screen.shows("nothing to undo")
  expect screen.selection.contains("Užičko")
  screen.press("U+U")
  expect screen.songs() == "Moravac Ab" and screen.shows("nothing to redo")
}

test "undo goes back 500 changes, and no further" {
  var screen = Screen.of(gig_of([]))
  for limit in 100..=600 { _ = screen.state.change(gig => gig.tempo_limit = limit) }
  for _ in 0..500 { screen.state.undo() }
  screen.press("u")
  expect screen.state.gig().tempo_limit == 100 and screen.shows("nothing to undo")
}

test "a medley is built from songs that are found by a few letters" {
  var screen = Screen.of(gig_of([]))
  screen.press("mDance\rajano\radjur\r")
  expect screen.shows("│ Đurđevdan Zoran Gm 4/4 100 1 ! meter tempo")
  screen.press("jmKolos\ra{down.repeat(3)}\r")
  expect screen.songs() == "Ajde Jano Dm, Đurđevdan Gm, Moravac G"
  expect screen.state.gig().lineup.depths() == [0, 1, 1, 0, 0, 1, 0]
}

test "a song that's unknown or too wide isn't added" {
  var screen = Screen.of(gig_of([]))
  screen.press("awaltz\r")
  expect screen.shows("Nothing in the songbook matches.")
  screen.press("{escape}aaria\r")
  expect screen.songs() == "" and screen.shows("No key would keep Aria within Mira's range.")
}

test "songs that are already listed can be gathered into a medley, which can be renamed" {
  var screen = Screen.of(gig_of(["Ajde Jano", "Moravac", "Užičko kolo"]))
  screen.press("jmKolo\rjJ")
  expect screen.state.gig().lineup.depths() == [0, 0, 1, 1, 0]
  screen.press("kkke{clear_line}Kolos\r")
  expect screen.selection == "┌ Kolos 0"
}
