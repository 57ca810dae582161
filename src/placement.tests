// Where Enter and b put a request, and what page 4 says of that beforehand.
import ./by_hand
import ./demo
import ./drawn
import ./gig { Gig }
import ./samples { gig_of }
import ./screens { Screen }

test "b slots a request in where it jolts least" {
  var screen = Screen.demo()
  screen.press("jjjjj4b")
  expect screen.selection.contains("♥ Mesečina")
    and screen.state.plan.totals(demo.first_dance).jolts == 1
  expect screen.shows("1 waiting")
}

test "b is the same as Enter outside a medley" {
  var screen = Screen.of(gig_of([]))
  screen.press("rmor\rKum\rb")
  expect screen.songs() == "Moravac G"
}

// The demo with some songs started, a row selected, and Ana's request just taken.
fn asked_for(title: Str, row: Size, started: Size = 0) -> Screen {
  var screen = Screen.demo()
  screen.press("{"n".repeat(started)}\x1b[H{"j".repeat(row)}r{title}\rAna\r")
  screen
}

test "b shares a row that's still to come in the medley" {
  var screen = asked_for("Moravac", demo.ajde_jano)
  songs = screen.songs()
  screen.press("b")
  expect screen.songs() == songs and screen.state.plan.cues.size == 9
  expect screen.selection.contains("♥ Moravac") and screen.shows("For Ana.")
  screen.press("4")
  expect screen.shows("Moravac Ana placed, as song 7")
  screen.press("u")
  expect screen.shows("Moravac Ana waiting") and screen.shows("b will share song 7")
}

test "Enter adds a song again, and the page says where it already is" {
  var screen = asked_for("Moravac", demo.ajde_jano)
  expect screen.shows("Moravac is already song 7") and screen.shows("slots it in after Ajde Jano")
  screen.press("\r4")
  cues = screen.state.plan.cues
  expect cues.size == 10 and screen.shows("Moravac Ana placed, as song 6")
  expect cues[7].song.title == "Moravac" and cues[7].slot.guests.is_empty()
}

test "b doesn't share a row in another medley, but the page names it" {
  var screen = asked_for("Moravac", demo.durdevdan)
  expect screen.shows("Moravac is already song 7") and not screen.shows("share")
  screen.press("b4")
  expect screen.shows("Moravac Ana placed, as song 4")
    and screen.state.plan.totals(demo.welcome).songs == 4
}

test "a row above the selection is neither shared by b nor named on page 4" {
  var screen = asked_for("Moravac", demo.cacak)
  expect not screen.shows("already") and not screen.shows("share")
  screen.press("b4")
  expect screen.shows("Moravac Ana placed, as song 10")
  plan = screen.state.plan
  expect plan.totals(demo.first_dance).songs == 7 and plan.totals(demo.kolos).songs == 3
}

test "b shares the selected song before a later row with that song" {
  var screen = Screen.of(gig_of(["[Dance", "Moravac", "Ajde Jano", "Moravac", "]"]))
  screen.press("jrmor\rKum\r")
  expect screen.shows("Enter or b answers it") and not screen.shows("song 3")
  screen.press("b4")
  expect screen.selection == "Moravac Kum placed, as song 1"
}

test "a song that has been played is added again, after the playing one" {
  var screen = asked_for("Jovano", demo.zapevala, started: 5)
  expect screen.shows("Jovano, Jovanke was played as song 4.") and not screen.shows("already")
  expect screen.shows("Enter slots it in after Ajde Jano, which is playing.")
  screen.press("b4")
  expect screen.keys() == "Dm Dm F F#m Bm Em D A A A"
  expect screen.shows("Jovano, Jovanke Ana placed, as song 6")
  screen.press("n")
  expect screen.shows("Ana playing, as song 6") and screen.shows("Kum Pera played, as song 2")

  before = copy screen.state.gig()
  (moves, title) = each(("", "Jovano, Jovanke"), ("k", "Đurđevdan"))
  screen.press("\x1b[F{moves}w")
  expect screen.shows("Not changed. {title} has been started") and screen.state.gig() == before
}

test "the playing song answers a request, even if a row above it is selected" {
  var screen = asked_for("Ajde", demo.zapevala, started: 5)
  expect screen.shows("Enter or b answers it with Ajde Jano, which is playing.")
  expect not screen.shows("was played")
  screen.press("{each("\r", "b")}4")
  expect screen.shows("Ajde Jano Ana playing, as song 5") and screen.state.plan.cues.size == 9
  screen.press("u")
  expect screen.state.row == 1
}

test "a playing song that the band stops after takes no request, and is added again" {
  var screen = Screen.demo()
  screen.press("nnnrOj, Moravo\rAna\r")
  expect not screen.shows("answers it") and not screen.shows("share")
  expect screen.shows("Oj, Moravo may be over, so song 3 takes no new request.")
  expect not screen.shows("already")
  screen.press(each("b", "\r"))
  expect screen.keys() == "Dm Dm F F F#m Bm D A A A"
    and screen.state.plan.totals(demo.welcome).songs == 4
  expect screen.shows("▶ Oj, Moravo") and screen.state.plan.cues[2].slot.guests.is_empty()
  screen.press("4")
  expect screen.shows("Oj, Moravo Ana placed, as song 4")
}

test "the set list's last song takes no new request once it's playing, but keeps those it has" {
  var screen = Screen.demo()
  screen.press("{"n".repeat(8)}rČačak\rIva\rbnrČačak\rAna\r{each("b", "\r")}4")
  expect screen.shows("Čačak Iva playing, as song 9") and screen.shows("Ana placed, as song 10")
}

test "a playing song that the band goes straight on from is shared" {
  var screen = Screen.demo()
  screen.press("nnnnnrAjde Jano\rAna\r")
  expect not screen.shows("may be over")
  screen.press("b4")
  expect screen.shows("Ajde Jano Ana playing, as song 5") and screen.state.plan.cues.size == 9
}

test "a song that may be over takes requests again once another is added after it" {
  var screen = Screen.demo()
  screen.press("nnnaMoravac\rrOj, Moravo\rAna\r")
  expect screen.shows("b will share song 3, and add nothing.")
  screen.press("b4")
  expect screen.shows("Oj, Moravo Ana playing, as song 3")
  expect screen.keys() == "Dm Dm F F F#m Bm D A A A"
}

test "a playing song that's in no medley may be over, so b adds it again just below" {
  var screen = Screen.demo()
  screen.press("dnrZapevala sojka ptica\rAna\r")
  expect screen.shows("Zapevala sojka ptica may be over, so song 1 takes no new request.")
  expect screen.shows("b does the same, since that place isn't in a medley.")
  screen.press("b4")
  expect screen.shows("Zapevala sojka ptica Ana placed, as song 2")
  expect screen.keys() == "Dm Dm F#m F F#m Bm D A A A"
}

test "a played song takes no request, even if it's selected" {
  var screen = asked_for("Zapevala", demo.zapevala, started: 2)
  screen.press("\r4")
  expect screen.shows("Ana placed, as song 3") and screen.state.plan.cues[0].slot.guests.is_empty()
}

test "page 4 gives a song's latest played row, even while it's playing again" {
  var screen = Screen.of(gig_of(["Moravac", "Moravac", "Ajde Jano", "Moravac", "Moravac"]))
  screen.press("{each("nnn", "nnnn")}rmor\rKum\r")
  expect screen.shows("Moravac was played as song 2.")
}

test "a request goes by the selected row if that's below the playing song" {
  var screen = Screen.demo()
  screen.press("nnnnnjrĐurđevdan\rAna\r")
  expect screen.shows("after Makedonsko devojče, which is selected in the set list")
  screen.press("\r4")
  expect screen.shows("Ana placed, as song 7")
}

test "a second b during one song shares what's about to be played" {
  var screen = Screen.demo()
  screen.press("nnnnrČačak\rAna\rb")
  expect screen.state.row == demo.cacak
  screen.press("rMakedonsko devojče\rIva\r")
  expect screen.shows("b will share song 6, and add nothing.")
  screen.press("b4")
  expect screen.shows("Makedonsko devojče Iva placed, as song 6")
  expect screen.keys() == demo.keys
}

test "b doesn't look above the selection while the band is in another medley" {
  var screen = asked_for("Makedonsko devojče", demo.cacak, started: 1)
  expect not screen.shows("share")
  screen.press("b4")
  expect screen.shows("Makedonsko devojče Ana placed, as song 10")
  expect screen.keys() == "Dm Dm F F#m Bm D A A D D"
}

test "b shares the playing song from anywhere below it in its medley, even on the end" {
  var screen = asked_for("Ajde Jano", each(demo.makedonsko..=demo.end_of_first_dance), started: 5)
  expect screen.shows("b will share song 5, and add nothing.")
  screen.press("b4")
  expect screen.shows("Ajde Jano Ana playing, as song 5") and screen.state.plan.cues.size == 9
}

test "Enter adds below the selection, and so does b for a song that has been played" {
  (title, slot_in) = each(("Makedonsko devojče", "\r"), ("Jovano, Jovanke", "b"))
  var screen = asked_for(title, demo.cacak, started: 5)
  screen.press("{slot_in}4")
  expect screen.shows("{title} Ana placed, as song 10")
}

test "b shares the selected song before a sooner row with that song" {
  var screen = Screen.of(gig_of(["[Dance", "Ajde Jano", "Moravac", "Moravac", "]"]))
  screen.press("{each("njj", "nnj")}rmor\rKum\r")
  expect screen.shows("Enter or b answers it") and not screen.shows("share")
  screen.press("b4")
  expect screen.selection == "Moravac Kum placed, as song 3"
}

test "the hints can be shown straight after the last row is taken out" {
  var screen = asked_for("Ajde Jano", demo.end_of_first_dance, started: 5)
  screen.press("1d4")
  expect screen.shows("Enter slots it in after the medley") and not screen.shows("share")
}

// The number that follows these words on the screen.
fn number_after(screen: Screen, words: Str) -> Int? {
  rest = try screen.text.cut_text(words).1
  (try rest.words().first()).trim_chars(ascii_set(",.")).to_int()
}

fn songs_up_to(gig: Gig, row: Size) -> Int {
  gig.lineup.rows[..=row].count(above => above is :song(_))
}

test "Enter and b do what page 4 says, whichever row is selected" (seed: u64, pick: u8) {
  set_time_limit(120s)
  gig = each(drawn.gig(seed), drawn.under_way(seed))
  rows = gig.lineup.rows
  request = gig.lineup.waiting.first() else return
  song = gig.songbook.song(request.song) else panic("drawn requests are for known songs")
  if by_hand.singable_keys(gig.songbook, song).is_empty() { return }
  var screen = Screen.of(gig)
  screen.select(pick % max(rows.size, 1))
  selected = by_hand.request_row(gig, screen.state.row)
  cues = copy screen.state.plan.cues
  screen.press("4")
  says_shared = screen.shows("Enter or b answers it")
  says_smoothest = screen.shows("b finds the smoothest place")
  says_b_shares = number_after(screen, "b will share song")
  says_already = number_after(screen, "{song.title} is already song")
  over = by_hand.entries(gig).first_items(max(by_hand.started_count(gig) - 1, 0))
  expect number_after(screen, "{song.title} was played as song")
    == over.find_last_where(entry => entry.song == song).map(at => at + 1)
  may_be_over = by_hand.row_that_may_be_over(gig)
  expect number_after(screen, "{song.title} may be over, so song")
    == cues.find_where(cue => cue.row == may_be_over and cue.song == song).map(at => at + 1)

  screen.press("\r")
  expect screen.state.row == if says_shared or rows.is_empty() { selected } else { selected + 1 }
  by_enter = copy screen.state.gig().lineup
  expect says_shared == (by_enter.rows.size == rows.size)
  below = cues.first_where(cue => cue.row > selected and cue.song.title == song.title)?.row
  expect says_already == if says_shared { none } else { below.map(at => songs_up_to(gig, at)) }

  screen.press("u4b")
  by_b = screen.state.gig().lineup
  shared = if by_b.rows.size == rows.size { some(screen.state.row) } else { none }
  expect shared == by_hand.shared_row(gig, song.title, selected)
  expect says_b_shares == if says_shared { none } else { shared.map(at => songs_up_to(gig, at)) }
  expect says_smoothest == (shared is none and by_b.depths()[screen.state.row] > 0)
  if not says_smoothest and says_b_shares is none { expect by_b == by_enter }
}
