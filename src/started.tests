// Follows the band through the demo's evening, with n, N and X.
import ./cue_sheet
import ./demo
import ./drawn
import ./gig { Gig }
import ./samples { gig_of }
import ./screens { Screen, clear_line }

// The demo with Ajde Jano playing.
fn at_song_five() -> Screen {
  var screen = Screen.demo()
  screen.press("nnnnn")
  screen
}

// The set list's marks, from the top.
fn Screen.marks(self) -> Text {
  @text.words().filter(word => word is "✓" | "▶").map(word => "{word}").join("")
}

fn Screen.sheet(self) -> Text { cue_sheet.text(@state.plan.value) }

// As it would be after quitting and starting again.
fn Screen.reopened(self) -> Screen { Screen.of(Gig.from_json(@state.gig().to_json())) }

fn change_mira_to(range: Str) -> Text { "3e\t{clear_line}{range}\r" }

test "n marks one song after another, until there's none left" {
  var screen = Screen.demo()
  expect screen.marks() == "" and screen.keys() == demo.keys
  screen.press("nnnnnn")
  expect screen.marks() == "✓✓✓✓✓▶" and screen.selection.contains("▶ Makedonsko devojče")
  expect screen.shows("│ ✓ ♥ Đurđevdan Boban Dm")
  screen.press("nnn")
  expect screen.marks() == "✓✓✓✓✓✓✓✓▶" and not screen.shows("no song left")
  screen.press("n")
  expect screen.shows("There's no song left to start.") and screen.state.past.size == 9
  expect screen.keys() == demo.keys
}

test "n, N and X are refused when they have nothing to do" {
  var screen = Screen.demo()
  screen.press(each("N", "X"))
  expect screen.shows("No song has been started") and not screen.state.has_changed()

  var empty = Screen.of(gig_of(["[Dance", "]"]))
  empty.press("n")
  expect empty.shows("There's no song left to start.") and not empty.state.has_changed()
}

test "on every page, n, N and X are each one change that can be undone" {
  (typed, marks) = each(("n", "✓✓✓✓✓▶"), ("N", "✓✓✓▶"), ("X", ""))
  page = each(1..=6)
  var screen = at_song_five()
  screen.press("{page}{typed}")
  expect Int(screen.state.page) + 1 == page
  screen.press("1")
  expect screen.marks() == marks
  expect screen.selection.contains(if typed == "n" { "Makedonsko" } else { "Ajde Jano" })
  screen.press("u")
  expect screen.marks() == "✓✓✓✓▶" and screen.selection.contains("Ajde Jano")
  screen.press("U")
  expect screen.marks() == marks
}

test "in a dialog, n, N and X are just letters" {
  var screen = at_song_five()
  screen.press("rnNX\rnNX\r1")
  expect screen.marks() == "✓✓✓✓▶" and screen.shows("nNX (nNX)")
}

test "a gig opens with its playing song selected, even if that's far down" {
  var screen = Screen.of(gig_of(List.filled(40, "Moravac")))
  screen.press("n".repeat(30) + "kkk")
  again = screen.reopened()
  expect again.selection.contains("▶ Moravac") and again.state.row == 29
}

test "a request doesn't move the playing song to another key" {
  var screen = at_song_five()
  screen.press("rMoravac\rAna\r\r")
  expect screen.keys() == "Dm Dm F F#m Bm D D A A A"

  var again = screen.reopened()
  expect again.selection.contains("▶ Ajde Jano Mira Bm") and again.keys() == screen.keys()
  again.press("N")
  expect again.keys() == "Dm Dm F F#m F#m A D A A A"
  again.press("u")
  expect again.shows("▶ Ajde Jano Mira Bm 7/8")
}

test "a narrower range applies only to the songs that haven't been started" {
  var screen = at_song_five()
  screen.press(change_mira_to("G3-C5"))
  expect screen.keys() == "Dm Dm F F#m Bm C G A A"
  for sheet in [screen.sheet(), screen.reopened().sheet()] {
    expect sheet.lines().any(line => line.starts_with(" 1  ") and line.contains("Mira A3-D5"))
  }

  screen.press("N")
  expect screen.keys() == "Dm Dm F F#m Am C G A A"
  screen.press("X1")
  expect screen.keys() == "Cm Fm F Gm Cm C G A A" and screen.marks() == ""
  expect screen.text.count("*") == 1 and screen.shows("Užičko kolo - A*")
}

test "a start isn't taken back if its song would have no key" {
  var screen = at_song_five()
  screen.press(change_mira_to("A3-A4"))
  expect screen.shows("No key would keep Makedonsko devojče within Mira's range.")
  screen.press("\x1bn{change_mira_to("A3-A4")}1")
  expect "{screen.state.gig().songbook.singers[0].range}" == "A3-A4" and screen.keys() == demo.keys
  expect screen.shows("Mira sings A3-D5. Fits no key.")

  (typed, blamed) = each(("N", "Makedonsko devojče"), ("X", "Zapevala sojka ptica"))
  screen.press(typed)
  expect screen.shows("No key would keep {blamed}") and screen.marks() == "✓✓✓✓✓▶"
}

test "a song that's taken back has its pin again, and that has to be in range" {
  var screen = Screen.of(gig_of(["Ajde Jano"]))
  screen.press("+n{change_mira_to("A3-Bb4")}1N")
  expect screen.shows("Ajde Jano, pinned to Ebm, would leave Mira's range.")
  screen.press("uN")
  expect screen.marks() == "" and screen.shows("Ajde Jano Mira Ebm*")
}

test "a dearer change moves no started song" {
  var screen = at_song_five()
  screen.press("5{"j".repeat(18)}he{clear_line}99\r")
  expect screen.shows("F#m to Bm (up a 4th) costs 99.")
  screen.press("1")
  expect screen.keys() == demo.keys and screen.shows("Ajde Jano Mira Bm 7/8 116 99")
  screen.press("N")
  expect screen.keys() == "Dm Dm F F#m F#m D A A A"
}

// Ajde Jano is the songbook's first song. Each field of its form is a tab further.
fn edit_ajde_jano(field: Size, typed: Str) -> Text {
  "2e{"\t".repeat(field)}{clear_line}{typed}{"\t".repeat(5 - field)}\r"
}

test "an edit that would disturb a started song is refused by its name" {
  (row, typed, message) = each(
    (demo.ajde_jano, "d", "Ajde Jano has been started, so it can't be taken out."),
    (demo.durdevdan, "d", "Đurđevdan has been started, so it can't be taken out."),
    (demo.ajde_jano, each("p", "+", "-"), "Ajde Jano has been started, so it can't be pinned"),
    (demo.ajde_jano, each("J", "]"), "Ajde Jano has been started, so Makedonsko devojče can't go"),
    (demo.makedonsko, each("K", "["), "Ajde Jano has been started, so Makedonsko devojče can't go"),
    (demo.ajde_jano, "K", "Jovano, Jovanke has been started, so Ajde Jano can't go before it."),
    (demo.first_dance, "[", "Zapevala sojka ptica has been started, so Jovano, Jovanke"),
    (demo.durdevdan, "amoravac\r", "Oj, Moravo has been started, so Moravac can't go before it."),
    (demo.first_dance, "amoravac\r", "Jovano, Jovanke has been started, so Moravac can't go"),
    (demo.ajde_jano, "4jjw", "Đurđevdan has been started, so it keeps its requests."),
  )

  var screen = at_song_five()
  screen.select(row)
  screen.expect_refusal(typed, message)
}

test "a started song can't be unpinned, nor taken out if it's the very last" {
  var screen = Screen.demo()
  screen.press("n".repeat(9))
  screen.select(demo.uzicko_kolo)
  screen.expect_refusal("p", "Užičko kolo has been started")
  screen.select(demo.cacak)
  screen.expect_refusal("d", "Čačak has been started")
}

test "two rows with one song can't change places once the first has been started" {
  var screen = Screen.of(gig_of(["Moravac", "Moravac"]))
  screen.press(each("n", "nn"))
  screen.select(0)
  screen.expect_refusal("J", "Moravac has been started, so Moravac can't go before it.")
  screen.expect_refusal("d", "Moravac has been started, so it can't be taken out.")
}

test "a started song's written key, singer and melody can't change" {
  var screen = at_song_five()
  typed = each(
    edit_ajde_jano(1, "Em"),
    edit_ajde_jano(4, "Boban"),
    edit_ajde_jano(5, each("C4-A4", "C3-Bb3")),
    "2e\t\t\t\t{clear_line}\t{clear_line}\r",
    "2e!\t{clear_line}Em\t\t\t\t\r",
  )

  screen.expect_refusal(typed, "Ajde Jano has been started, so it keeps its key")
}

test "a started instrumental's written key can't change, though it could still sound the same" {
  var screen = Screen.of(gig_of(["Moravac"]))
  screen.press("n")
  screen.expect_refusal("2jjje\t{clear_line}D\t\t\t\t\r", "Moravac has been started")
}

test "a started song's title, meter and tempo may change, and so may its singer's name" {
  (typed, line) = each(
    (edit_ajde_jano(0, "Jano"), "▶ Jano Mira Bm 7/8 116"),
    (edit_ajde_jano(2, "9/8"), "▶ Ajde Jano Mira Bm 9/8 116"),
    (edit_ajde_jano(3, "120"), "▶ Ajde Jano Mira Bm 7/8 120"),
    ("3e{clear_line}Mirjana\t\r", "▶ Ajde Jano Mirjana Bm 7/8 116"),
  )

  var screen = at_song_five()
  screen.press("{typed}1")
  expect screen.shows(line) and screen.marks() == "✓✓✓✓▶"
}

test "medleys may change around the started songs, and a song may follow the playing one" {
  (row, typed) = each(
    (demo.welcome, each("d", "mAll\r", "e!\r")),
    (demo.oj_moravo, "J"),
    (demo.end_of_welcome, each("K", "J", "mEmpty\r")),
    (demo.first_dance, "K"),
    (demo.jovano, "K"),
    (demo.ajde_jano, each("amoravac\r", "mSolo\r")),
    (demo.makedonsko, each("J", "d", "p")),
  )

  var screen = at_song_five()
  screen.select(row)
  screen.press(typed)
  expect screen.state.past.size == 6
  expect screen.songs().starts_with(
    "Zapevala sojka ptica Dm, Đurđevdan Dm, Oj, Moravo F, Jovano, Jovanke F#m, Ajde Jano Bm, "
  )
}

// Drawn gigs have many equally cheap choices, of which the same one has to win each time.
test "n changes nothing on the cue sheet, and N and X lead back to the same gig" (seed: u64) {
  set_time_limit(120s)
  gig = drawn.gig(seed, most_rows: 24)
  var screen = Screen.of(gig)
  sheet = screen.sheet()
  for _ in gig.lineup.slots() {
    before = copy screen.state.gig()
    screen.press("nN")
    expect screen.state.gig() == before
    screen.press("n")
    expect screen.state.gig() != before and screen.sheet() == sheet
  }

  screen.press("X")
  expect screen.state.gig() == gig
}
