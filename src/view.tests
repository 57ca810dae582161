import ./screens { Screen, escape }

test "the cue sheet can be read on the screen" {
  var screen = Screen.demo()
  screen.press("6")
  expect screen.shows("== Welcome ==") and not screen.shows("REQUESTS STILL WAITING")
  screen.press("j".repeat(30))
  expect screen.shows("REQUESTS STILL WAITING")
}

test "? lists the keys, until it's closed" {
  var screen = Screen.demo()
  screen.press("?")
  expect screen.shows("] [ move it past a whole medley") and not screen.text.contains("…│")
  screen.press(each("?", escape))
  expect not screen.shows("past a whole medley")
}
