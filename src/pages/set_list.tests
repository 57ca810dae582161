import /src/demo
import /src/gig { Gig }
import /src/samples { gig_of }
import /src/screens { Screen, clear_line, down, escape }

test "each song is shown with its key, and each jolt is flagged" {
  screen = Screen.demo()
  expect screen.shows("│ ♥ Đurđevdan Boban Dm 4/4 96 0")
  expect screen.shows("│ │ Užičko kolo - A* 2/4 140 0")
  expect screen.shows("Oj, Moravo Zoran F 2/4 104 1 ! meter")
  expect screen.shows("♥ 2 waiting: Mesečina (Baba Rada), Svilen konac (Teča Mile)")
}

test "the selected song or medley is described" {
  var screen = Screen.demo()
  expect screen.shows("This medley has 3 songs and 1 jolt.")
  screen.press("jjjk")
  expect screen.shows("Written in Am. Boban sings C3-F4. Fits Dm Ebm Em Fm F#m.")
  expect screen.shows("From Dm: same key.") and screen.shows("For Kum Pera.")
}

expect Screen.of(Gig {}).shows("The set list is empty.")

test "keys are chosen again after each move" {
  var screen = Screen.of(gig_of(["Užičko kolo", "[Dance", "Moravac", "]"]))
  screen.press("jjpkk")
  expect screen.songs() == "Užičko kolo A, Moravac G"
  screen.press("J")
  expect screen.songs() == "Užičko kolo G, Moravac G" and screen.selection.contains("Užičko")
  screen.press("K]")
  expect screen.songs() == "Moravac G, Užičko kolo A" and screen.selection.contains("Užičko")
}

test "+ and - pin a song a semitone away, as far as its singer can go" {
  var screen = Screen.of(gig_of(["Ajde Jano"]))
  screen.press("+++")
  expect screen.shows("Ajde Jano Mira Em*")
  expect screen.shows("Not changed. Ajde Jano, pinned to Fm, would leave Mira's range.")
  screen.press("-")
  expect screen.shows("Mira Ebm*") and not screen.shows("Not changed")
  screen.press("p")
  expect screen.shows("Mira Dm 7/8")
}

test "a request is shown waiting once its song is removed" {
  var screen = Screen.demo()
  screen.press("jjd")
  expect screen.shows("3 waiting") and not screen.songs().contains("Đurđevdan")
}

test "changes can be undone and redone, until there's a new one" {
  var screen = Screen.of(gig_of(["Moravac", "Užičko kolo"]))
  screen.press("jdd")
  expect screen.shows("The set list is empty.")
  screen.press("uuu")
  expect screen.songs() == "Moravac G, Užičko kolo A" and screen.shows("nothing to undo")
  expect screen.selection.contains("Užičko")
  screen.press("U+U")
  expect screen.songs() == "Moravac Ab" and screen.shows("nothing to redo")
}

test "undo goes back 500 changes, and no further" {
  var screen = Screen.of(gig_of([]))
  for limit in 100..=600 { _ = screen.state.change(gig => gig.tempo_limit = limit) }
  for _ in 0..500 { screen.state.undo() }
  screen.press("u")
  expect screen.state.gig().tempo_limit == 100 and screen.shows("nothing to undo")
}

test "a medley is built from songs that are found by a few letters" {
  var screen = Screen.of(gig_of([]))
  screen.press("mDance\rajano\radjur\r")
  expect screen.shows("│ Đurđevdan Zoran Gm 4/4 100 1 ! meter tempo")
  screen.press("jmKolos\ra{down.repeat(3)}\r")
  expect screen.songs() == "Ajde Jano Dm, Đurđevdan Gm, Moravac G"
  expect screen.state.gig().lineup.depths() == [0, 1, 1, 0, 0, 1, 0]
}

test "a song that's unknown or too wide isn't added" {
  var screen = Screen.of(gig_of([]))
  screen.press("awaltz\r")
  expect screen.shows("Nothing in the songbook matches.")
  screen.press("{escape}aaria\r")
  expect screen.songs() == "" and screen.shows("No key would keep Aria within Mira's range.")
}

test "songs that are already listed can be gathered into a medley, which can be renamed" {
  var screen = Screen.of(gig_of(["Ajde Jano", "Moravac", "Užičko kolo"]))
  screen.press("jmKolo\rjJ")
  expect screen.state.gig().lineup.depths() == [0, 0, 1, 1, 0]
  screen.press("kkke{clear_line}Kolos\r")
  expect screen.selection == "┌ Kolos 0"
}

fn swap_for(title: Str) -> Text { "s{title}\r" }

test "a swap puts the song in the selected row, and is one change" {
  var screen = Screen.demo()
  screen.select(demo.makedonsko)
  screen.press(swap_for("Niška Banja"))
  expect screen.selection.starts_with("│ Niška Banja Mira Am 9/8 138")
  expect screen.selection.contains("! meter tempo") and screen.state.row == demo.makedonsko
  expect screen.keys() == "Dm Dm F Em Em Am A A A"
  screen.press("u")
  expect screen.state.gig() == demo.gig() and screen.selection.contains("Makedonsko devojče")
}

test "the next song can be swapped while the band plays, but not the playing one" {
  var screen = Screen.demo()
  screen.press("nnnnn")
  screen.select(demo.makedonsko)
  screen.press(swap_for("Niška Banja"))
  expect screen.keys() == "Dm Dm F F#m Bm Bm A A A" and screen.shows("Next Niška Banja in Bm")
  screen.select(demo.ajde_jano)
  screen.expect_refusal(swap_for("Moravac"), "Ajde Jano has been started")
}

test "a started song isn't swapped, even for one that could have its key and notes" {
  var screen = Screen.of(gig_of(["Moravac", "Ajde Jano"]))
  screen.press(each("n", "nn"))
  screen.select(0)
  screen.expect_refusal(swap_for("Užičko"), "Moravac has been started, so it can't be swapped.")
}

test "a swapped row keeps its pin, and other rows with the new song stay as they are" {
  var screen = Screen.demo()
  screen.select(demo.uzicko_kolo)
  screen.press(swap_for("Moravac"))
  expect screen.songs().ends_with("Makedonsko devojče D, Moravac A, Moravac A, Čačak A")
  expect screen.selection.contains("Moravac - A*") and screen.text.count("*") == 1
  expect screen.keys() == demo.keys
  screen.expect_refusal(swap_for("Niška Banja"), "Niška Banja is pinned to A, so it")
}

test "a swap is refused unless the new song's singer can reach the pinned key" {
  var screen = Screen.demo()
  screen.press("{"j".repeat(demo.ajde_jano)}p")
  screen.expect_refusal(swap_for("Mesečina"), "Mesečina, pinned to Bm, would leave Boban's")
  screen.press(swap_for("Niška Banja"))
  expect screen.selection.contains("Niška Banja Mira Bm*") and screen.state.row == demo.ajde_jano
  expect screen.keys() == demo.keys
}

test "a song that's too wide isn't swapped in, and the old one keeps its request" {
  var screen = Screen.of(gig_of(["Moravac"]))
  screen.press("rmor\rKum\r\r")
  screen.select(0)
  screen.expect_refusal(swap_for("Aria"), "No key would keep Aria within Mira's range.")
  expect screen.shows("For Kum.")
}

test "s does nothing on a medley's heading or end, or in an empty set list" {
  var screen = if each(true, false) { Screen.demo() } else { Screen.of(gig_of([])) }
  screen.press("j".repeat(each(demo.welcome, demo.end_of_welcome)))
  before = copy screen.text
  screen.press("s")
  expect screen.text == before and screen.state.picker is none
}

test "a swap that's canceled, or is for the same song, leaves nothing to undo" {
  var screen = Screen.demo()
  screen.press("{"j".repeat(demo.oj_moravo)}s")
  expect screen.shows("Swap the selected song for another")
  screen.press("niska{escape}")
  expect not screen.shows("Swap the selected song")
  screen.expect_no_change(swap_for("Oj, Moravo"))
  screen.press("u")
  expect screen.shows("There's nothing to undo.")
}

test "a song that's swapped for itself keeps its requests, whether or not it has been started" {
  var screen = Screen.demo()
  screen.press(each("", "nn", "nnn"))
  screen.select(demo.durdevdan)
  screen.expect_no_change(swap_for("Đurđevdan"))
  expect screen.shows("For Kum Pera.") and screen.state.notice is none
}

test "after a swap, requests for the old song wait again, and those for the new one still wait" {
  var screen = Screen.demo()
  screen.select(demo.durdevdan)
  screen.press(swap_for("Mesečina"))
  expect screen.selection.starts_with("│ Mesečina") and screen.shows("3 waiting")
  screen.press("4")
  expect screen.shows("Đurđevdan Kum Pera waiting") and screen.shows("Mesečina Baba Rada waiting")
  screen.press("u")
  expect screen.shows("Đurđevdan Kum Pera placed, as song 2")
}

test "only a song of the songbook can be swapped in" {
  var screen = Screen.demo()
  screen.select(demo.oj_moravo)
  screen.press(swap_for("Svilen konac"))
  expect screen.shows("Nothing in the songbook matches.") and not screen.state.has_changed()
}
