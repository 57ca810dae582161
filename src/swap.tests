// Swaps one song of the set list for another, with s.
import ./demo
import ./samples { gig_of }
import ./screens { Screen, escape }

fn Screen.swap(edit self, row: Size, title: Str) {
  @state.row = row
  @press("s{title}\r")
}

fn expect_no_change(edit screen: Screen, row: Size, title: Str) {
  before = copy screen.state
  screen.swap(row, title)
  expect screen.state.gig() == before.gig() and screen.state.row == row
  expect screen.state.past.size == before.past.size
  expect screen.state.undone.size == before.undone.size and screen.state.picker is none
}

fn expect_refusal(edit screen: Screen, row: Size, title: Str, message: Str) {
  expect_no_change(edit screen, row, title)
  expect screen.shows("Not changed. {message}")
}

test "a swap puts the song in the selected row, and is one change" {
  var screen = Screen.demo()
  screen.swap(demo.makedonsko, "Niška Banja")
  expect screen.selection.starts_with("│ Niška Banja Mira Am 9/8 138")
  expect screen.selection.contains("! meter tempo") and screen.state.row == demo.makedonsko
  expect screen.keys() == "Dm Dm F Em Em Am A A A"
  screen.press("u")
  expect screen.state.gig() == demo.gig() and screen.selection.contains("Makedonsko devojče")
}

test "the next song can be swapped while the band plays, but not the playing one" {
  var screen = Screen.demo()
  screen.press("nnnnn")
  screen.swap(demo.makedonsko, "Niška Banja")
  expect screen.keys() == "Dm Dm F F#m Bm Bm A A A" and screen.shows("Next Niška Banja in Bm")
  expect_refusal(edit screen, demo.ajde_jano, "Moravac", "Ajde Jano has been started")
}

test "a started song isn't swapped, even for one that could have its key and notes" {
  var screen = Screen.of(gig_of(["Moravac", "Ajde Jano"]))
  screen.press(each("n", "nn"))
  expect_refusal(edit screen, 0, "Užičko", "Moravac has been started, so it can't be swapped.")
}

test "a swapped row keeps its pin, and other rows with the new song stay as they are" {
  var screen = Screen.demo()
  screen.swap(demo.uzicko_kolo, "Moravac")
  expect screen.songs().ends_with("Makedonsko devojče D, Moravac A, Moravac A, Čačak A")
  expect screen.selection.contains("Moravac - A*") and screen.text.count("*") == 1
  expect screen.keys() == demo.keys
  expect_refusal(edit screen, demo.uzicko_kolo, "Niška Banja", "Niška Banja is pinned to A, so it")
}

test "the new song's singer has to reach the pinned key" {
  var screen = Screen.demo()
  screen.press("{"j".repeat(demo.ajde_jano)}p")
  expect_refusal(
    edit screen,
    demo.ajde_jano,
    "Mesečina",
    "Mesečina, pinned to Bm, would leave Boban's",
  )
  screen.swap(demo.ajde_jano, "Niška Banja")
  expect screen.selection.contains("Niška Banja Mira Bm*") and screen.state.row == demo.ajde_jano
  expect screen.keys() == demo.keys
}

test "a song that's too wide isn't swapped in, and the old one keeps its request" {
  var screen = Screen.of(gig_of(["Moravac"]))
  screen.press("rmor\rKum\r\r")
  expect_refusal(edit screen, 0, "Aria", "No key would keep Aria within Mira's range.")
  expect screen.shows("For Kum.")
}

test "s does nothing on a medley's heading or end, or in an empty set list" {
  var screen = if each(true, false) { Screen.demo() } else { Screen.of(gig_of([])) }
  screen.press("j".repeat(each(demo.welcome, demo.end_of_welcome)))
  before = copy screen.text
  screen.press("s")
  expect screen.text == before and screen.state.picker is none
}

test "neither Escape nor the song that's there leaves anything to undo" {
  var screen = Screen.demo()
  screen.press("{"j".repeat(demo.oj_moravo)}s")
  expect screen.shows("Swap the selected song for another")
  screen.press("niska{escape}")
  expect not screen.shows("Swap the selected song")
  expect_no_change(edit screen, demo.oj_moravo, "Oj, Moravo")
  screen.press("u")
  expect screen.shows("There's nothing to undo.")
}

test "a song that's swapped for itself keeps its requests, whether or not it has been started" {
  var screen = Screen.demo()
  screen.press(each("", "nn", "nnn"))
  expect_no_change(edit screen, demo.durdevdan, "Đurđevdan")
  expect screen.shows("For Kum Pera.") and screen.state.notice is none
}

test "requests for the old song wait again, and those for the new one still wait" {
  var screen = Screen.demo()
  screen.swap(demo.durdevdan, "Mesečina")
  expect screen.selection.starts_with("│ Mesečina") and screen.shows("3 waiting")
  screen.press("4")
  expect screen.shows("Đurđevdan Kum Pera waiting") and screen.shows("Mesečina Baba Rada waiting")
  screen.press("u")
  expect screen.shows("Đurđevdan Kum Pera placed, as song 2")
}

test "only a song of the songbook can be swapped in" {
  var screen = Screen.demo()
  screen.swap(demo.oj_moravo, "Svilen konac")
  expect screen.shows("Nothing in the songbook matches.") and not screen.state.has_changed()
}
