import /src/samples { gig_of, key }
import /src/screens { Screen, clear_line }

fn after_typing(keys: Str) -> Screen {
  var screen = Screen.of(gig_of(["[Dance", "Ajde Jano", "Đurđevdan", "]"]))
  screen.press("5{keys}")
  screen
}

test "the table shows a row for each key, and scrolls to the selected one" {
  expect after_typing("").shows("C 0 3 2 4 5 1 9 2 5 5 4 7 1 8 2 7 2 2 9 3 8 1 6 5")
  screen = after_typing("kll")
  expect screen.shows("Bm to D (up a minor 3rd to major) costs 1.") and screen.selection == "1"
}

test "a cost can be nudged or typed, within its range" {
  expect after_typing("++-").shows("C to C (same key) costs 1.")
  expect after_typing("-").shows("A cost is from 0 to 99.")
  expect after_typing("e{clear_line}99\r+").shows("costs 99.")
  expect after_typing("e{clear_line}100\r").shows("Cost must be a whole number from 0 to 99.")
}

test "a dearer change is avoided at once, from every key that it's copied to" {
  up_a_fourth_from_cm = "j".repeat(12) + "l".repeat(17)
  expect after_typing(up_a_fourth_from_cm).songs() == "Ajde Jano Dm, Đurđevdan Gm"
  screen = after_typing("{up_a_fourth_from_cm}e{clear_line}50\ra")
  expect screen.state.gig().costs.between(key("Dm"), key("Gm")) == 50
  expect screen.songs() == "Ajde Jano C#m, Đurđevdan G#m"
}

test "the tempo limit decides what's flagged" {
  expect after_typing("1").shows("! meter tempo")
  expect not after_typing("t{clear_line}20\r1").shows("! meter tempo")
}

test "the tempo limit is from 0 to 999, and at 0 every change of tempo is a jolt" {
  var screen = Screen.demo()
  screen.press("5t{clear_line}1000\r")
  expect screen.shows("Percent must be a whole number from 0 to 999.")
  screen.press("{clear_line}0\r1")
  expect screen.shows("This medley has 3 songs and 3 jolts.")
  screen.press("jjjjj")
  expect screen.selection.contains("First dance") and screen.shows("has 6 songs and 6 jolts.")
}
