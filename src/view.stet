// What the screen shows, and what each key does.
import extra/term_ui as ui

pub fn show() {
  ui.panel("Set list", height: :fill, () => ui.label("The set list is empty."))
  if ui.is_pressed(:char('q'), help: "quit") { ui.quit() }
  ui.key_help()
}
