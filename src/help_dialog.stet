// Lists the keys that the last line of the screen has no room for, along with the rest.
import extra/term_ui as ui
import ./app { App }
import ./widgets { strong }

const keys: List<(Text, Text)> = [
  ("1 to 6", "go to a page"),
  ("j k", "select a row, as the arrows do"),
  ("a e d", "add, edit or delete"),
  ("r", "take a guest's request"),
  ("n N X", "start the next song, take back the last start, or take back all"),
  ("u U", "undo or redo"),
  ("c", "write the cue sheet to a file, for printing"),
  ("q", "quit. Changes are saved as you go"),
  ("", "In the set list: ✓ played, ▶ playing, * pinned, ♥ request, ! jolt"),
  ("m", "make a medley around the selected row. On an end, start a new one"),
  ("J K", "move a song or a medley by one row, into medleys and out of them"),
  ("", "On a medley's end, these take in or let out the next song"),
  ("] [", "move it past a whole medley"),
  ("p", "pin or unpin a song's key"),
  ("+ -", "pin it a semitone higher or lower"),
  ("s", "swap a song for another, in the same row and with the same pin"),
  ("d", "take a song out, or dissolve a medley and keep its songs"),
]

pub fn show(edit state: App) {
  if not state.is_help_open { return }
  ui.dialog("help", "Keys", width: :fixed(78), () => {
    for (key, meaning) in keys {
      ui.row(gap: 1, () => {
        ui.label(key, style: strong, width: :fixed(6))
        ui.label(meaning)
      })
    }

    if ui.is_pressed(:escape, help: "close") or ui.is_pressed(:char('?')) {
      state.is_help_open = false
    }

    ui.key_help()
  })
}
