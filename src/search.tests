// Finds songs by their titles, as r, a and s do.
import ./screens { Screen }

// The demo's titles that the dialog lists, from the top.
fn listed(keys: Str) -> Text {
  var screen = Screen.demo()
  screen.press("j{keys}")
  titles = screen.state.gig().songbook.songs.map(song => song.title)

  // The dialog's left edge is in the sixth column, and it hides the set list's titles.
  in_dialog = screen.text.lines().filter(line => line.char_list().get(5) == '│')
  in_dialog.filter_map(line => titles.first_where(title => line.contains(title))).join(" / ")
}

test "a request finds its song without the punctuation, and with d or dj for Đ" {
  (typed, title) = each(
    (each("oj moravo", "Oj", "oj,  moravo"), "Oj, Moravo"),
    ("Jovano Jovanke", "Jovano, Jovanke"),
    (each("durdevdan", "djurdjevdan", "djurdevdan"), "Đurđevdan"),
  )

  var screen = Screen.demo()
  screen.press("r{typed}\rAna\r")
  expect screen.selection == "{title} Ana waiting"
}

test "a title's beginning comes before a word's, and that before the rest" {
  key = each("a", "s")
  expect listed("{key}ko") == "Užičko kolo / Makedonsko devojče / Tamo daleko"
  expect listed("{key}mo") == "Moravac / Oj, Moravo / Tamo daleko"
}
