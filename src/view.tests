import ./actions { Action }
import ./demo
import ./drawn
import ./gig { Gig }
import ./music { Meter }
import ./plan { Plan }
import ./samples { Piece, long_title, retitle }
import ./screens { Screen, escape }
import ./songbook { Song }

test "the cue sheet can be read on the screen" {
  var screen = Screen.demo()
  screen.press("6")
  expect screen.shows("== Welcome ==") and not screen.shows("REQUESTS STILL WAITING")
  screen.press("j".repeat(30))
  expect screen.shows("REQUESTS STILL WAITING")
}

test "a long title doesn't hide the keys on page 6" {
  var gig = demo.gig()
  retitle(edit gig, "Čačak", long_title)
  var screen = Screen.of(gig)
  screen.press("6")
  expect screen.shows("1 Zapevala sojka ptica Dm 4/4 88")
  screen.press("j".repeat(30))
  expect screen.shows("9 Kad sam bio mlađan lovac ja") and screen.shows("… A 2/4 152")
}

test "page 6 shows each song's key, meter and tempo, whatever its title and the screen's width" (
  seed: u64,
  pieces: [Piece; 3],
  repeats: u8,
  width: u8,
  beats: u16,
) {
  set_time_limit(120s)
  var gig = drawn.gig(seed)
  first = Plan.of(gig).cues.first()?.song else return
  title = "Z" + pieces.map(piece => piece.text).join("").repeat(repeats % 20)
  meter = Meter { beats: Int(beats) + 1, unit: 16 }
  gig.put_song(gig.songbook.songs.find(first), Song { ..first, title, meter })

  // Most sheets need a scroll bar at this height.
  var screen = Screen.of(gig, (each(80, 40 + width % 100), 18))
  screen.press("6")
  for index, cue in copy screen.state.plan.cues {
    wanted = [" {cue.key()} ", " {cue.song.meter} ", " {cue.song.tempo} "]
    number = "{index + 1}".pad_start(2)
    while not screen.text.contains("\n{number}  ") { screen.press("j") }
    line =
      screen.text.lines().first_where(line => line.starts_with("{number}  ")) else panic("no line")
    expect wanted.all(cell => line.contains(cell))
    if cue.song.title != title { expect line.contains(cue.song.title) }
  }
}

test "? lists the keys, until it's closed" {
  var screen = Screen.demo()
  screen.press("?")
  expect screen.shows("] [ move it past a whole medley") and not screen.text.contains("…│")
  expect screen.shows("n N X start the next song") and screen.shows("✓ played, ▶ playing")
  expect screen.shows("s swap a song for another") and screen.shows("escape close │")
  screen.press(each("?", escape))
  expect not screen.shows("past a whole medley")
}

test "every page and dialog can be drawn at any size" (columns: u8, rows: u8) {
  var screen = Screen.of(demo.gig(), (Int(columns), Int(rows)))
  screen.press(each("", "nn"))
  for keys in ["jj", "2", "e", escape, "3", "4", "r", escape, "5", "kh", "6", "?"] {
    screen.press(keys)
  }
}

// Checks the rules as a player would, from the gig and the printed sheet.
fn check_rules(screen: Screen) {
  gig = screen.state.gig()
  sheet = cue_sheet.text(screen.state.plan.value)
  for guest in ["Kum Pera", "Baba Rada", "Teča Mile"] { expect sheet.count(guest) == 1 }
  if not gig.lineup.waiting.is_empty() and screen.state.form is none {
    expect screen.shows("♥ {gig.lineup.waiting.size} waiting")
  }

  for index, cue in screen.state.plan.cues {
    line = sheet.lines().first_where(line => line.trim().starts_with("{index + 1}  "))
      else panic("no line")
    expect line.contains(cue.song.title) and line.contains("  {cue.key()}  ")
    if cue.song.title == "Užičko kolo" { expect "{cue.key()}" == "A" }
    if cue.song.singing is some(singing) and cue.sung_range() is some(sung) {
      voice = gig.songbook.singer(singing.singer)?.range else panic("no singer")
      expect voice.low <= sung.low and sung.high <= voice.high
    }
  }
}

test "no run of gentle actions loses a request, moves a pin or strains a singer" (picks: List<u8>) {
  set_time_limit(120s)
  var screen = Screen.demo()
  gentle = Action.all.filter(action => action.is_gentle)
  for pick in picks.first_items(50) {
    screen.press(gentle[pick % gentle.size].keys)
    check_rules(screen)
  }
}

test "no keys or clicks cause a panic, and all that they do can be undone" (choices: List<u16>) {
  set_time_limit(120s)
  start = if choices.size % 4 == 0 { Gig {} } else { demo.gig() }
  var screen = Screen.of(start)
  for choice in choices.first_items(60) {
    events = screen.session.active_events()
    screen.session.send_event(events[choice % events.size])
    screen.press("")
  }

  while screen.state.past.size > 0 { screen.state.undo() }
  expect screen.state.gig() == start
}
