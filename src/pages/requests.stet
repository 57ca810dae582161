// The page with every guest's request, and where it stands.
import unicode
import extra/term_ui as ui
import extra/tui { Style }
import /src/app { App }
import /src/form
import /src/lineup { Listed, Request }
import /src/placement { Choice }
import /src/plan { Plan, Stage }
import /src/widgets { attention }

const columns = [
  ui.TableColumn { title: "Song" },
  ui.TableColumn { title: "For", width: :percent(25) },
  ui.TableColumn { title: "Status", width: :fixed(28) },
]

// In columns. This leaves room for the song's number after it.
const longest_title_in_hint = 50

pub fn show(edit state: App) {
  plan = copy state.plan
  listed = plan.gig.lineup.requests()
  if listed.is_empty() {
    return widgets.empty_page("No requests yet. Press r to take one.")
  }

  selected = ui.table_list("requests", columns, listed.size, state.request, (row, column) => {
    entry = listed[row]
    style = if entry.status is :waiting(_) { attention } else { Style {} }
    match column {
      0 => ui.label(entry.request.song, style: style)
      1 => ui.label(entry.request.guest, style: style)
      else => ui.label(status(plan, entry), style: style)
    }
  })

  state.request = widgets.move_by_letters(selected, listed.size)
  ui.separator()
  entry = listed[state.request]
  match entry.status {
    :waiting(index) => waiting_keys(edit state, index, entry.request)
    :placed(row, guest_index) => placed_keys(edit state, row, guest_index)
  }
}

fn status(plan: Plan, entry: Listed) -> Text {
  match entry.status {
    :placed(row, _) => "{placed_word(stage_at(plan, row))}, as song {song_number(plan, row)}"
    :waiting(_) if plan.gig.songbook.song_like(entry.request.song) is none =>
      "waiting, not in the songbook"
    :waiting(_) => "waiting"
  }
}

table placed_word(stage: Stage) -> Str {
  :played  => "played"
  :playing => "playing"
  :to_come => "placed"
}

fn stage_at(plan: Plan, row: Size) -> Stage {
  plan.stage(plan.cues[plan.cue_index(row) else panic("a request is placed on a song")])
}

// As it's numbered on the cue sheet.
fn song_number(plan: Plan, row: Size) -> Int { plan.cues_before(row) + 1 }

fn waiting_keys(edit state: App, index: Size, request: Request) {
  if state.gig().songbook.song_like(request.song) is some(song) {
    plan = state.plan.value
    slot_in_hints(plan, song.title, placement.choose(plan, state.row, song.title))
    if ui.is_pressed(:char('b'), help: "best place") { state.slot_in_smoothly(index, song) }
    if ui.is_pressed(:enter, help: "slot in") { state.slot_in(index, song.title) }
  } else {
    ui.label("Enter adds this song to the songbook, so that it can be slotted in.")
    if ui.is_pressed(:enter, help: "add song") {
      state.form = form.for_requested_song(request.song)
    }
  }

  if ui.is_pressed(:char('d'), help: "delete") {
    _ = state.change(gig => gig.lineup.withdraw(index))
  }
}

fn slot_in_hints(plan: Plan, title: Str, choice: Choice) {
  warn_of_other_rows(plan, title, choice)
  what_b_does = match choice.route {
    :share_anchor =>
      return ui.label("Enter or b answers it with {title}, {why_this_song(plan, choice.anchor)}.")
    :share_other(row) => "b will share song {song_number(plan, row)}, and add nothing."
    :add_smoothly => "b finds the smoothest place for it in the rest of that medley."
    :add_below => "b does the same, since that place isn't in a medley."
  }

  ui.label("Enter slots it in {place_below(plan, choice.anchor)}.")
  ui.label(what_b_does)
}

// Says where else the set list has the song, so that the leader needn't look before adding it.
fn warn_of_other_rows(plan: Plan, title: Str, choice: Choice) {
  short_title = unicode.truncate(title, longest_title_in_hint)
  played = plan.cues.last_where(cue => cue.song.title == title and plan.stage(cue) is :played)
  if played is some(cue) {
    ui.label("{short_title} was played as song {song_number(plan, cue.row)}.", style: attention)
  }

  if choice.passed_over is some(row) {
    number = song_number(plan, row)
    ui.label("{short_title} may be over, so song {number} takes no new request.", style: attention)
  }

  if choice.next_with_song is some(row) and row != choice.anchor {
    ui.label("{short_title} is already song {song_number(plan, row)}.", style: attention)
  }
}

fn placed_keys(edit state: App, row: Size, guest_index: Size) {
  ui.label("Enter shows it in the set list.")
  if ui.is_pressed(:enter, help: "show") { state.show_row(row) }
  if ui.is_pressed(:char('w'), help: "back to waiting") {
    if state.change(gig => gig.lineup.unplace(row, guest_index)) { state.show_newest_request() }
  }
}

fn why_this_song(plan: Plan, row: Size) -> Str {
  if row == plan.playing_row() { "which is playing" } else { "which is selected in the set list" }
}

// Describes the place just below the anchor.
fn place_below(plan: Plan, anchor: Size) -> Text {
  match plan.gig.lineup.rows.get(anchor) {
    none => "as the first song"
    some(:song(slot)) => "after {slot.song}, {why_this_song(plan, anchor)}"
    some(:medley(name)) => "at the start of {name}, which is selected in the set list"
    some(:end) => "after the medley that's selected in the set list"
  }
}
