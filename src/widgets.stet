// Styles and small widgets that the pages share.
import extra/term_ui as ui
import extra/tui { Style }

pub const muted = Style { dim: true }
pub const strong = Style { bold: true }
pub const heading = Style { color: :cyan, bold: true }
pub const attention = Style { color: :yellow }
pub const alarm = Style { color: :red, bold: true }

// Moves a selection by j and k, as a list does by the arrows.
pub fn move_by_letters(selected: Size, count: Size) -> Size {
  if ui.is_pressed(:char('j')) and selected + 1 < count { return selected + 1 }
  if ui.is_pressed(:char('k')) and selected > 0 { return selected - 1 }
  selected
}

pub fn is_edit_pressed() -> Bool {
  ui.is_pressed(:char('e'), help: "edit") or ui.is_pressed(:enter)
}

pub fn empty_page(advice: Str) {
  ui.text(advice, style: muted)
  ui.spacer()
}
