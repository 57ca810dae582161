import ./by_hand
import ./demo
import ./drawn
import ./samples { Piece, retitle }
import ./screens { Screen }

fn Screen.now_line(self) -> Text? {
  line = try @text.lines().first_where(line => line.starts_with("Now "))
  "{line.trim_end()}"
}

test "every page has the playing song, the next one, and what comes between them" {
  (started, line) = each(
    (0, none),
    (1, some("Now Zapevala sojka ptica in Dm   Next Đurđevdan in Dm")),
    (3, some("Now Oj, Moravo in F   Next Jovano, Jovanke in F#m   stop")),
    (6, some("Now Makedonsko devojče in D   Next Moravac in A   ! meter")),
    (9, some("Now Čačak in A   last song")),
  )

  var screen = Screen.demo()
  screen.press("n".repeat(started))
  for page in 1..=6 {
    screen.press("{page}")
    expect screen.now_line() == line and screen.shows("♥ 2 waiting")
  }
}

test "the Now line follows a request, and goes when the starts are taken back" {
  var screen = Screen.demo()
  screen.press("nnnnnrMoravac\rAna\r\r")
  expect screen.now_line() == "Now Ajde Jano in Bm   Next Moravac in D   ! meter"
  screen.press("X")
  expect screen.now_line() is none
}

test "the Now line shortens long titles, each only as far as it must be" {
  (now, next, shown_now, shown_next) = each(
    ("a".repeat(70), "b".repeat(70), "a".repeat(23) + "…", "b".repeat(23) + "…"),
    ("a".repeat(70), "b".repeat(8), "a".repeat(39) + "…", "b".repeat(8)),
    ("a".repeat(8), "b".repeat(70), "a".repeat(8), "b".repeat(39) + "…"),
    ("a".repeat(40), "b".repeat(8), "a".repeat(40), "b".repeat(8)),
  )

  var gig = demo.gig()
  retitle(edit gig, "Makedonsko devojče", now)
  retitle(edit gig, "Moravac", next)
  var screen = Screen.of(gig)
  screen.press("nnnnnn")
  expect screen.now_line() == "Now {shown_now} in D   Next {shown_next} in A   ! meter"
}

test "whatever the titles, the Now line has both keys, and any stop or jolt" (
  seed: u64,
  pieces: [Piece; 3],
  repeats: u8,
) {
  set_time_limit(120s)
  var gig = drawn.under_way(seed)
  tail = pieces.map(piece => piece.text).join("").repeat(repeats % 20)
  for song in copy gig.songbook.songs {
    if song.tempo != 100 { retitle(edit gig, song.title, song.title + tail) }
  }

  screen = Screen.of(gig)
  started = by_hand.started_count(gig)
  if started == 0 { return }
  entries = by_hand.entries(gig)
  keys = screen.keys().words().map(key => "{key}")
  line = screen.now_line() else panic("there's no line")
  expect line.starts_with("Now {entries[started - 1].song.title.first_bytes(4)}")
  next = entries.get(started) else {
    expect line.ends_with(" in {keys[started - 1]}   last song")
    return
  }

  meter = if next.jolts_in_meter() { " meter" } else { "" }
  jolts = meter + if next.jolts_in_tempo(gig.tempo_limit) { " tempo" } else { "" }
  ending = if next.after is none { "   stop" } else if jolts == "" { "" } else { "   !{jolts}" }
  expect line.contains(" in {keys[started - 1]}   Next {next.song.title.first_bytes(4)}")
  expect line.ends_with(" in {keys[started]}{ending}")
}

test "on a screen of any height, the Now line hides no warning, message or waiting request" {
  (rows, page) = (each(1..=24), each(1..=6))
  seen = ["", "n"].map(typed => {
    var screen = Screen.of(demo.gig(), (80, rows))
    screen.state.learn_of_sheet(:sheet("an older sheet"))
    screen.state.save_problem = "the disk is full"
    screen.press("{typed}{page}U")
    ["nothing to redo", "NOT SAVED", "out of date", "2 waiting"].filter(
      words => screen.shows(words)
    )
  })

  expect seen[0] == seen[1]

  // With fewer rows, a page by itself may leave no room for them.
  if rows >= 10 { expect seen[1].size == 4 }
}
