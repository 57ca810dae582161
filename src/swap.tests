// Swaps one song of the set list for another, with s.
import ./demo
import ./samples { gig_of }
import ./screens { Screen, escape }

fn swap_for(title: Str) -> Text { "s{title}\r" }

test "a swap puts the song in the selected row, and is one change" {
  var screen = Screen.demo()
  screen.select(demo.makedonsko)
  screen.press(swap_for("Niška Banja"))
  expect screen.selection.starts_with("│ Niška Banja Mira Am 9/8 138")
  expect screen.selection.contains("! meter tempo") and screen.state.row == demo.makedonsko
  expect screen.keys() == "Dm Dm F Em Em Am A A A"
  screen.press("u")
  expect screen.state.gig() == demo.gig() and screen.selection.contains("Makedonsko devojče")
}

test "the next song can be swapped while the band plays, but not the playing one" {
  var screen = Screen.demo()
  screen.press("nnnnn")
  screen.select(demo.makedonsko)
  screen.press(swap_for("Niška Banja"))
  expect screen.keys() == "Dm Dm F F#m Bm Bm A A A" and screen.shows("Next Niška Banja in Bm")
  screen.select(demo.ajde_jano)
  screen.expect_refusal(swap_for("Moravac"), "Ajde Jano has been started")
}

test "a started song isn't swapped, even for one that could have its key and notes" {
  var screen = Screen.of(gig_of(["Moravac", "Ajde Jano"]))
  screen.press(each("n", "nn"))
  screen.select(0)
  screen.expect_refusal(swap_for("Užičko"), "Moravac has been started, so it can't be swapped.")
}

test "a swapped row keeps its pin, and other rows with the new song stay as they are" {
  var screen = Screen.demo()
  screen.select(demo.uzicko_kolo)
  screen.press(swap_for("Moravac"))
  expect screen.songs().ends_with("Makedonsko devojče D, Moravac A, Moravac A, Čačak A")
  expect screen.selection.contains("Moravac - A*") and screen.text.count("*") == 1
  expect screen.keys() == demo.keys
  screen.expect_refusal(swap_for("Niška Banja"), "Niška Banja is pinned to A, so it")
}

test "the new song's singer has to reach the pinned key" {
  var screen = Screen.demo()
  screen.press("{"j".repeat(demo.ajde_jano)}p")
  screen.expect_refusal(swap_for("Mesečina"), "Mesečina, pinned to Bm, would leave Boban's")
  screen.press(swap_for("Niška Banja"))
  expect screen.selection.contains("Niška Banja Mira Bm*") and screen.state.row == demo.ajde_jano
  expect screen.keys() == demo.keys
}

test "a song that's too wide isn't swapped in, and the old one keeps its request" {
  var screen = Screen.of(gig_of(["Moravac"]))
  screen.press("rmor\rKum\r\r")
  screen.select(0)
  screen.expect_refusal(swap_for("Aria"), "No key would keep Aria within Mira's range.")
  expect screen.shows("For Kum.")
}

test "s does nothing on a medley's heading or end, or in an empty set list" {
  var screen = if each(true, false) { Screen.demo() } else { Screen.of(gig_of([])) }
  screen.press("j".repeat(each(demo.welcome, demo.end_of_welcome)))
  before = copy screen.text
  screen.press("s")
  expect screen.text == before and screen.state.picker is none
}

test "neither Escape nor the song that's there leaves anything to undo" {
  var screen = Screen.demo()
  screen.press("{"j".repeat(demo.oj_moravo)}s")
  expect screen.shows("Swap the selected song for another")
  screen.press("niska{escape}")
  expect not screen.shows("Swap the selected song")
  screen.expect_no_change(swap_for("Oj, Moravo"))
  screen.press("u")
  expect screen.shows("There's nothing to undo.")
}

test "a song that's swapped for itself keeps its requests, whether or not it has been started" {
  var screen = Screen.demo()
  screen.press(each("", "nn", "nnn"))
  screen.select(demo.durdevdan)
  screen.expect_no_change(swap_for("Đurđevdan"))
  expect screen.shows("For Kum Pera.") and screen.state.notice is none
}

test "requests for the old song wait again, and those for the new one still wait" {
  var screen = Screen.demo()
  screen.select(demo.durdevdan)
  screen.press(swap_for("Mesečina"))
  expect screen.selection.starts_with("│ Mesečina") and screen.shows("3 waiting")
  screen.press("4")
  expect screen.shows("Đurđevdan Kum Pera waiting") and screen.shows("Mesečina Baba Rada waiting")
  screen.press("u")
  expect screen.shows("Đurđevdan Kum Pera placed, as song 2")
}

test "only a song of the songbook can be swapped in" {
  var screen = Screen.demo()
  screen.select(demo.oj_moravo)
  screen.press(swap_for("Svilen konac"))
  expect screen.shows("Nothing in the songbook matches.") and not screen.state.has_changed()
}
