// The frame around the pages, and the keys that work on all of them.
import extra/term_ui as ui
import extra/tui { Run, Style }
import ./app { App, Page, Picker }
import ./cue_sheet
import ./form_dialog
import ./help_dialog
import ./now_line
import ./pages/key_changes
import ./pages/requests
import ./pages/set_list
import ./pages/singers
import ./pages/songs
import ./picker_dialog
import ./widgets { alarm, attention, heading, muted }

pub fn show(edit state: App) {
  ui.intercept_keys(_ => {
    state.notice = none
    false
  })

  page_tabs(edit state)
  ui.separator()

  // The line for the playing song takes its room from the page, and never from the warnings.
  ui.column(height: :fill, () => {
    ui.column(height: :fill, () => current_page(edit state))
    now_line.show(state.plan.value)
  })

  notice_line(state)
  if state.save_problem is some(problem) { ui.label("NOT SAVED: {problem}", style: alarm) }
  sheet_warning(state)
  waiting_line(state)
  if ui.is_pressed(:char('r')) { state.picker = Picker { purpose: :request } }
  if ui.is_pressed(:char('n')) { state.start_next() }
  if ui.is_pressed(:char('N')) { state.take_back(:last) }
  if ui.is_pressed(:char('X')) { state.take_back(:all) }
  if ui.is_pressed(:char('u')) { state.undo() }
  if ui.is_pressed(:char('U')) { state.redo() }
  if ui.is_pressed(:char('?'), help: "all keys") { state.is_help_open = true }
  if ui.is_pressed(:char('q'), help: "quit") { ui.quit() }
  ui.key_help()
  picker_dialog.show(edit state)
  form_dialog.show(edit state)
  help_dialog.show(edit state)
}

fn current_page(edit state: App) {
  match state.page {
    :set_list => set_list.show(edit state)
    :songs => songs.show(edit state)
    :singers => singers.show(edit state)
    :requests => requests.show(edit state)
    :key_changes => key_changes.show(edit state)
    :cue_sheet => cue_sheet_preview(state)
  }
}

fn page_tabs(edit state: App) {
  for index, page in Page.all {
    if ui.is_pressed(:char(Char(u8('1' + index)))) { state.page = page }
  }

  ui.styled_text(
    runs: Page.all.map(page => Run {
      text: " {Int(page) + 1} {page.title} ",
      style: if page == state.page { Style { ..heading, underline: true } } else { Style {} },
    }),
    wraps: false,
  )
}

fn cue_sheet_preview(state: App) {
  ui.with_size((columns, _) => {
    // After the tempo come a space, the ellipsis of a line that's cut, and the scroll bar.
    lines = cue_sheet.lines(state.plan.value, width: columns - 3)
    ui.scroll_list("sheet", lines.size, index => ui.label(lines[index]))
  })

  ui.label("Press c to write this to a file, for printing.", style: muted)
  if ui.is_pressed(:char('j')) { ui.scroll_by("sheet", 1) }
  if ui.is_pressed(:char('k')) { ui.scroll_by("sheet", -1) }
}

fn notice_line(state: App) {
  match state.notice {
    some(:done(text)) => ui.text(text)
    some(:refused(text)) => ui.text(text, style: alarm)
    none => ui.label("")
  }
}

// The players may still have the last sheet, even if its file has become something else.
fn sheet_warning(state: App) {
  if not state.sheet.is_out_of_date { return }
  warning = if state.sheet.is_displaced {
    "The set list differs from the last cue sheet, and c couldn't write a new one."
  } else {
    "Cue sheet out of date. Press c to write it again."
  }

  ui.label(warning, style: alarm)
}

// The count comes first, so that it's seen even if the list is cut short.
fn waiting_line(state: App) {
  waiting = state.gig().lineup.waiting
  if waiting.is_empty() { return }
  names = waiting.map(request => "{request.song} ({request.guest})").join(", ")
  ui.label("♥ {waiting.size} waiting: {names}", style: attention)
}
