import ./screens { Screen }

test "the cue sheet can be read on the screen" {
  var screen = Screen.demo()
  screen.press("6")
  expect screen.shows("== Welcome ==") and not screen.shows("REQUESTS STILL WAITING")
  screen.press("j".repeat(30))
  expect screen.shows("REQUESTS STILL WAITING")
}
