// Swaps one song of the set list for another, with s.
import ./samples { gig_of }
import ./screens { Screen, escape }

const demo_keys = "Dm Dm F F#m Bm D A A A"

// Rows of the demo's set list.
const welcome = 0
const durdevdan = 2
const oj_moravo = 3
const end_of_welcome = 4
const ajde_jano = 7
const makedonsko = 8
const uzicko_kolo = 11

fn Screen.swap(edit self, row: Size, title: Str) {
  @state.row = row
  @press("s{title}\r")
}

fn expect_no_change(edit screen: Screen, row: Size, title: Str) {
  before = copy screen.state
  screen.swap(row, title)
  expect screen.state.gig() == before.gig() and screen.state.row == row
  expect screen.state.past.size == before.past.size
  expect screen.state.undone.size == before.undone.size and screen.state.picker is none
}

fn expect_refusal(edit screen: Screen, row: Size, title: Str, message: Str) {
  expect_no_change(edit screen, row, title)
  expect screen.shows("Not changed. {message}")
}

test "a swap puts the song in the selected row, and is one change" {
  var screen = Screen.demo()
  demo = copy screen.state.gig()
  screen.swap(makedonsko, "Niška Banja")
  expect screen.selection.starts_with("│ Niška Banja Mira Am 9/8 138")
  expect screen.selection.contains("! meter tempo") and screen.state.row == makedonsko
  expect screen.keys() == "Dm Dm F Em Em Am A A A"
  screen.press("u")
  expect screen.state.gig() == demo and screen.selection.contains("Makedonsko devojče")
}

test "the next song can be swapped while the band plays, but not the playing one" {
  var screen = Screen.demo()
  screen.press("nnnnn")
  screen.swap(makedonsko, "Niška Banja")
  expect screen.keys() == "Dm Dm F F#m Bm Bm A A A" and screen.shows("Next Niška Banja in Bm")
  expect_refusal(edit screen, ajde_jano, "Moravac", "Ajde Jano has been started")
}

test "a started song isn't swapped, even for one that could have its key and notes" {
  var screen = Screen.of(gig_of(["Moravac", "Ajde Jano"]))
  screen.press(each("n", "nn"))
  expect_refusal(edit screen, 0, "Užičko", "Moravac has been started, so it can't be swapped.")
}

test "a swapped row keeps its pin, and other rows with the new song stay as they are" {
  var screen = Screen.demo()
  screen.swap(uzicko_kolo, "Moravac")
  expect screen.songs().ends_with("Makedonsko devojče D, Moravac A, Moravac A, Čačak A")
  expect screen.selection.contains("Moravac - A*") and screen.text.count("*") == 1
  expect screen.keys() == demo_keys
  expect_refusal(edit screen, uzicko_kolo, "Niška Banja", "Niška Banja is pinned to A, so it")
}

test "the new song's singer has to reach the pinned key" {
  var screen = Screen.demo()
  screen.press("{"j".repeat(ajde_jano)}p")
  expect_refusal(edit screen, ajde_jano, "Mesečina", "Mesečina, pinned to Bm, would leave Boban's")
  screen.swap(ajde_jano, "Niška Banja")
  expect screen.selection.contains("Niška Banja Mira Bm*") and screen.state.row == ajde_jano
  expect screen.keys() == demo_keys
}

test "a song that's too wide isn't swapped in, and the old one keeps its request" {
  var screen = Screen.of(gig_of(["Moravac"]))
  screen.press("rmor\rKum\r\r")
  expect_refusal(edit screen, 0, "Aria", "No key would keep Aria within Mira's range.")
  expect screen.shows("For Kum.")
}

test "s does nothing on a medley's heading or end, or in an empty set list" {
  var screen = if each(true, false) { Screen.demo() } else { Screen.of(gig_of([])) }
  screen.press("j".repeat(each(welcome, end_of_welcome)))
  before = copy screen.text
  screen.press("s")
  expect screen.text == before and screen.state.picker is none
}

test "neither Escape nor the song that's there leaves anything to undo" {
  var screen = Screen.demo()
  screen.press("{"j".repeat(oj_moravo)}s")
  expect screen.shows("Swap the selected song for another")
  screen.press("niska{escape}")
  expect not screen.shows("Swap the selected song")
  expect_no_change(edit screen, oj_moravo, "Oj, Moravo")
  screen.press("u")
  expect screen.shows("There's nothing to undo.")
}

test "a song that's swapped for itself keeps its requests, whether or not it has been started" {
  var screen = Screen.demo()
  screen.press(each("", "nn", "nnn"))
  expect_no_change(edit screen, durdevdan, "Đurđevdan")
  expect screen.shows("For Kum Pera.") and screen.state.notice is none
}

test "requests for the old song wait again, and those for the new one still wait" {
  var screen = Screen.demo()
  screen.swap(durdevdan, "Mesečina")
  expect screen.selection.starts_with("│ Mesečina") and screen.shows("3 waiting")
  screen.press("4")
  expect screen.shows("Đurđevdan Kum Pera waiting") and screen.shows("Mesečina Baba Rada waiting")
  screen.press("u")
  expect screen.shows("Đurđevdan Kum Pera placed, as song 2")
}

test "only a song of the songbook can be swapped in" {
  var screen = Screen.demo()
  screen.swap(oj_moravo, "Svilen konac")
  expect screen.shows("Nothing in the songbook matches.") and not screen.state.has_changed()
}
