import /src/gig { Gig }
import /src/samples { gig_of }
import /src/screens { Screen, clear_line, escape }

test "a singer is added, and letters that are typed aren't taken as commands" {
  var screen = Screen.of(Gig {})
  screen.press("3aQuinn 2\rg3-e5\r")
  expect screen.state.form is none and screen.selection == "Quinn 2 G3-E5 0"
}

test "a mistake keeps the form open, at the field that has it" {
  var screen = Screen.of(Gig {})
  screen.press("3a\rG3-E5\r")
  expect screen.shows("Name can't be blank.")
  screen.press("Mira\t{clear_line}E5-G3\r")
  expect screen.shows("Range must be a low note and a high note")
  screen.press(escape)
  expect screen.state.form is none and screen.shows("No singers yet.")
}

test "narrowing a range moves a song into it" {
  var screen = Screen.of(gig_of(["Ajde Jano"]))
  screen.press("3e\t{clear_line}A3-Bb4\r")
  expect screen.songs() == "Ajde Jano Cm"
}

test "a range can't be narrowed past a pin, or until a song has no key" {
  var screen = Screen.of(gig_of(["Ajde Jano"]))
  screen.press("p3e\t{clear_line}A3-Bb4\r")
  expect screen.shows("Ajde Jano, pinned to Dm, would leave Mira's")
  screen.press("{escape}ue\t{clear_line}A3-G4\r")
  expect screen.shows("No key would keep Ajde Jano within Mira's range.")
  expect screen.songs() == "Ajde Jano Dm"
}

test "a singer can be deleted only if she has no songs" {
  var screen = Screen.of(gig_of([]))
  screen.press("3d")
  expect screen.shows("Not changed. Ajde Jano needs its singer, Mira.")
  screen.press("aAna\rC4-C5\rd")
  expect screen.state.gig().songbook.singers.size == 2
}

test "a song finds its singer without case or accents, and he can't take another's name" {
  var screen = Screen.demo()
  screen.press("3aŽika\rA2-E4\r2aBiljana\rAm\r2/4\r100\rzika\rA3-A4\r")
  expect screen.shows("Žika can sing it in Cm C#m Dm Ebm Em Am Bbm Bm.")
  screen.press("3\r")
  expect screen.shows("Edit singer") and screen.shows("Name Žika")
  screen.press("{clear_line}mira\t\r")
  expect screen.shows("There's already a singer called mira.")
}
