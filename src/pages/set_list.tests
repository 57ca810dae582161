import /src/gig { Gig }
import /src/screens { Screen }

test "each song is shown with its key, and each jolt is flagged" {
  screen = Screen.demo()
  expect screen.shows("│ ♥ Đurđevdan Boban Dm 4/4 96 0")
  expect screen.shows("│ │ Užičko kolo - A* 2/4 140 0")
  expect screen.shows("Oj, Moravo Zoran F 2/4 104 1 ! meter")
  expect screen.shows("♥ 2 waiting: Mesečina (Baba Rada), Svilen konac (Teča Mile)")
}

test "the selected song or medley is described" {
  var screen = Screen.demo()
  expect screen.shows("This medley has 3 songs and 1 jolt.")
  screen.press("jjjk")
  expect screen.shows("Written in Am. Boban sings C3-F4. Fits Dm Ebm Em Fm F#m.")
  expect screen.shows("From Dm: same key.") and screen.shows("For Kum Pera.")
}

expect Screen.of(Gig {}).shows("The set list is empty.")
