// Shows a form, and makes the change that it asks for.
import extra/term_ui as ui
import ./app { App }
import ./form { Form, Mistake }
import ./lineup { Request }
import ./widgets { alarm }

pub fn show(edit state: App) {
  edit open = state.form else return
  var is_submitted = false, is_canceled = false
  ui.dialog("form", copy open.title, width: :fixed(76), () => {
    is_submitted = inputs(edit open)
    if open.problem is some(problem) { ui.text(problem, style: alarm) } else { ui.label("") }
    is_canceled = ui.is_pressed(:escape, help: "cancel")
    ui.key_help()
  })

  if is_canceled { state.form = none } else if is_submitted { submit(edit state, copy open) }
}

// Enter goes on to the next input while any later one is blank, and otherwise returns true.
fn inputs(edit open: Form) -> Bool {
  var entered: Size? = none
  for at, edit entry in open.entries {
    ui.row(gap: 1, () => {
      ui.label(entry.field.label, width: :fixed(8))
      if ui.text_input(entry.field.name, edit entry.text, placeholder: entry.field.hint) {
        entered = at
      }
    })
  }

  later = open.entries[(entered else return false) + 1..]
  if later.all(entry => not entry.text.is_blank()) { return true }
  ui.focus(later[0].field.name)
  false
}

// The form stays open after a mistake or a refusal, so that nothing has to be typed again.
fn submit(edit state: App, filled: Form) {
  is_changed = apply(edit state, filled) catch Mistake(mistake) {
    ui.focus(mistake.field.name)
    state.form = Form { ..filled, problem: "{mistake.field.label} {mistake.reason}." }
    return
  }

  state.form = if not is_changed and state.notice.take() is some(:refused(problem)) {
    Form { ..filled, problem }
  } else {
    none
  }
}

fn apply(edit state: App, filled: Form) -> Bool {
  match filled.purpose {
    :singer(replacing) => state.put_singer(replacing, filled.read_singer())
    :song(replacing) => state.put_song(replacing, filled.read_song(state.gig().songbook))
    :request(song) => state.ask(Request { guest: filled.name(:guest), song })
    :requested_song(asked_for) => {
      song = filled.read_song(state.gig().songbook)
      state.change(gig => gig.add_requested_song(asked_for, song))
    }
    :cost(from, to) => {
      cost = filled.read_cost()
      state.change(gig => gig.costs.set(from, to, cost))
    }
    :tempo_limit => {
      limit = filled.read_tempo_limit()
      state.change(gig => gig.tempo_limit = limit)
    }
    :medley(none) => state.add_medley(filled.name(:medley_name))
    :medley(some(row)) => {
      name = filled.name(:medley_name)
      state.change(gig => gig.lineup.rename_medley(row, name))
    }
  }
}
