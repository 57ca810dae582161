// Changes a song's written key on page 2, as for a new chart.
import ./cue_sheet
import ./screens { Screen, clear_line }

const demo_keys = "Dm Dm F F#m Bm D A A A"

// The demo, once Makedonsko devojče has been given this key, and this melody if there is one.
fn rewritten(key: Str, melody: Str? = none) -> Screen {
  var screen = Screen.demo()
  retyped = if melody is some(notes) { "{clear_line}{notes}" } else { "" }
  screen.press("2jjjje\t{clear_line}{key}\t\t\t\t{retyped}\r")
  screen
}

test "the melody moves with the key, as one change" {
  var screen = rewritten("A")
  expect screen.selection == "Makedonsko devojče Mira E3-A4 A 7/8 126"
  expect screen.shows("The melody moved with the key, and is now E3-A4.")
  expect screen.shows("Mira can sing it in C Db D.") and screen.keys() == demo_keys
  sheet = cue_sheet.text(screen.state.plan.value).words().list().join(" ")
  expect sheet.contains("6 Makedonsko devojče D 7/8 126 Mira A3-D5 A >")
  screen.press("u")
  expect screen.state.gig() == Screen.demo().state.gig()
}

test "it goes the shorter way, and down for a tritone" {
  (key, melody) = each(("F", "C4-F5"), ("F#", "C#3-F#4"))
  expect rewritten(key).selection == "Makedonsko devojče Mira {melody} {key} 7/8 126"
}

test "a melody that's changed too is as typed" {
  screen = rewritten("A", "A3-D5")
  expect screen.selection.contains("A3-D5 A ") and not screen.shows("moved")
  expect screen.keys() == "Dm Dm F F#m F#m A A A A"
}

test "the melody stays on a switch between major and minor" {
  screen = rewritten("Am")
  expect screen.selection.contains("G3-C5 Am ") and not screen.shows("moved")
  expect screen.keys() == "Dm Dm F Em Em Am A A A"
}
