// Runs the view with no terminal, for the tests of each page.
import extra/term_ui as ui
import ./app { App }
import ./demo
import ./gig { Gig }
import ./plan { Plan }
import ./view

pub const escape = "\x1b"
pub const down = "\x1b[B"
pub const clear_line = "\x15"

pub data Screen { state: App, session: ui.Session, text: Text = "", selection: Text = "" }

pub fn Screen.of(gig: Gig, size: (Int, Int) = (80, 24)) -> Screen {
  var screen = Screen { state: App.new(Frozen.of(Plan.of(gig))), session: ui.Session.new(size) }
  screen.press("")
  screen
}

pub fn Screen.demo() -> Screen { Screen.of(demo.gig()) }

pub fn Screen.press(edit self, keys: Str) {
  @session.send_keys(keys, uses_alt: false)
  frame =
    @session.render((edit provider) => with ui.View = edit provider { view.show(edit @state) })
  @text = frame.text()
  @selection = squeezed(ui.highlighted_text(frame))
}

// Selects a row of the set list, whichever page is open.
pub fn Screen.select(edit self, row: Size) { @state.row = row }

// True if some line has these words in a row, however they're spaced.
pub fn Screen.shows(self, words: Str) -> Bool {
  @text.lines().any(line => squeezed(line).contains(words))
}

// The titles and keys of the whole lineup.
pub fn Screen.songs(self) -> Text {
  @state.plan.cues.map(cue => "{cue.song.title} {cue.key()}").join(", ")
}

pub fn Screen.keys(self) -> Text { @state.plan.cues.map(cue => "{cue.key()}").join(" ") }

// These keys change neither the gig, its history nor the selected row, and leave no search open.
pub fn Screen.expect_no_change(edit self, keys: Str) {
  before = copy @state
  @press(keys)
  expect @state.gig() == before.gig() and @state.row == before.row and @state.picker is none
  expect @state.past.size == before.past.size and @state.undone.size == before.undone.size
}

// They change nothing, and the leader is given a reason that begins with these words.
pub fn Screen.expect_refusal(edit self, keys: Str, reason: Str) {
  @expect_no_change(keys)
  expect @shows("Not changed. {reason}")
}

fn squeezed(line: Str) -> Text { line.words().list().join(" ") }
