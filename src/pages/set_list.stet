// The page with the evening's songs and medleys, and the keys that were chosen for them.
import extra/term_ui as ui
import extra/tui { Run, Style }
import /src/app { App, Picker }
import /src/form
import /src/lineup { Direction, Stride }
import /src/music { Key }
import /src/plan { Cue, Join, Plan, Stage }
import /src/widgets { alarm, attention, heading, strong }
import /src/wording

table Column | title: Str | width: ui.Length {
  song       | "Song"     | :fill
  singer     | "Singer"   | :percent(10)
  key        | "Key"      | :fixed(4)
  meter      | "Meter"    | :fixed(5)
  tempo      | "Tempo"    | :fixed(5)
  cost       | "Cost"     | :fixed(4)
  jolts      | "Jolts"    | :fixed(13)
}

table mark(stage: Stage) -> Str {
  :played  => "✓ "
  :playing => "▶ "
  :to_come => ""
}

const first_steps = "The set list is empty. List your singers on page 3 and your songs on page 2. Then come back, and press m to start a medley and a to add a song."

pub fn show(edit state: App) {
  if ui.is_pressed(:char('a'), help: "add") { state.picker = Picker { purpose: :lineup } }
  if ui.is_pressed(:char('m'), help: "medley") { state.form = form.for_medley(none, none) }
  plan = copy state.plan
  rows = plan.gig.lineup.rows
  if rows.is_empty() { return widgets.empty_page(first_steps) }

  depths = plan.gig.lineup.depths()
  columns = Column.all.map(column => ui.TableColumn { title: column.title, width: column.width })
  selected = ui.table_list("set", columns, rows.size, state.row, (row, column) => {
    ui.styled_text(cell(plan, row, depths[row], Column.all[column]), wraps: false)
  })

  state.row = widgets.move_by_letters(selected, rows.size)
  ui.separator()
  ui.column(height: :fixed(3), () => details(plan, state.row))
  row_keys(edit state)
}

fn row_keys(edit state: App) {
  row = state.row
  if ui.is_pressed(:char('J'), help: "down") { move(edit state, :down, :step) }
  if ui.is_pressed(:char('K'), help: "up") { move(edit state, :up, :step) }
  if ui.is_pressed(:char(']')) { move(edit state, :down, :hop) }
  if ui.is_pressed(:char('[')) { move(edit state, :up, :hop) }
  if ui.is_pressed(:char('d'), help: "remove") { _ = state.change(gig => gig.lineup.remove(row)) }
  plan = copy state.plan
  if plan.cue_index(state.row) is some(index) {
    pin_keys(edit state, plan.cues[index])
    if ui.is_pressed(:char('s')) { state.picker = Picker { purpose: :swap } }
  }

  if plan.gig.lineup.rows.get(state.row) is some(:medley(name)) and widgets.is_edit_pressed() {
    state.form = form.for_medley(state.row, name)
  }
}

fn move(edit state: App, direction: Direction, stride: Stride) {
  var row = state.row
  if state.change(gig => row = gig.lineup.move(row, direction, stride)) { state.row = row }
}

fn pin_keys(edit state: App, cue: Cue) {
  is_pinned = cue.slot.pin is not none
  if ui.is_pressed(:char('p'), help: if is_pinned { "unpin" } else { "pin" }) {
    set_pin(edit state, if is_pinned { none } else { cue.key() })
  }

  if ui.is_pressed(:char('+')) { set_pin(edit state, cue.key().shifted(1)) }
  if ui.is_pressed(:char('-')) { set_pin(edit state, cue.key().shifted(-1)) }
}

fn set_pin(edit state: App, pin: Key?) {
  row = state.row
  _ = state.change(gig => gig.lineup.set_pin(row, pin))
}

fn cell(plan: Plan, row: Size, depth: Size, column: Column) -> List<Run> {
  rails = Run { text: "│ ".repeat(depth), style: heading }
  if plan.cue_index(row) is some(index) {
    cue = plan.cues[index]
    content = song_cell(cue, plan.join_into(index), column)
    if column is not :song { return content }
    return [rails, Run { text: mark(plan.stage(cue)), style: strong }] + content
  }

  :medley(name) = plan.gig.lineup.rows[row] else {
    return if column is :song { [rails, Run { text: "└─", style: heading }] } else { [] }
  }

  match column {
    :song => [rails, Run { text: "┌ {name}", style: heading }]
    :cost => [Run { text: "{plan.totals(row).cost}".pad_start(4), style: heading }]
    else => []
  }
}

fn song_cell(cue: Cue, join: Join?, column: Column) -> List<Run> {
  match column {
    :song => [
      Run { text: if cue.slot.guests.is_empty() { "" } else { "♥ " }, style: attention },
      Run { text: cue.song.title },
    ]
    :singer => [Run { text: cue.song.singing?.singer else "-" }]
    :key => [
      Run { text: "{cue.key()}{if cue.slot.pin is none { "" } else { "*" }}", style: strong },
    ]
    :meter => [Run { text: "{cue.song.meter}".pad_start(5) }]
    :tempo => [Run { text: "{cue.song.tempo}".pad_start(5) }]
    :cost => if join is some(into) { [Run { text: "{into.cost}".pad_start(4) }] } else { [] }
    :jolts => if join is some(into) {
      [Run { text: wording.jolt_flags(into), style: alarm }]
    } else {
      []
    }
  }
}

// Says more about the selected row.
fn details(plan: Plan, row: Size) {
  index = plan.cue_index(row) else {
    totals = plan.totals(row)
    songs = totals.songs.with_noun("song", "songs")
    jolts = totals.jolts.with_noun("jolt", "jolts")
    return ui.label("This medley has {songs} and {jolts}. Its key changes cost {totals.cost}.")
  }

  cue = plan.cues[index]
  ui.label(key_details(plan, cue))
  if plan.join_into(index) is some(join) {
    change = wording.key_change(join.before.key(), cue.key())
    jolts = wording.jolts_in(join).map(jolt => " ! {jolt}").join("")
    ui.styled_text(
      [Run { text: "From {join.before.key()}: {change}." }, Run { text: jolts, style: alarm }],
      wraps: false,
    )
  }

  if not cue.slot.guests.is_empty() {
    ui.label("For {cue.slot.guests.join(", ")}.", style: attention)
  }
}

fn key_details(plan: Plan, cue: Cue) -> Text {
  written = "{if cue.slot.pin is none { "" } else { "Pinned. " }}Written in {cue.song.key}."
  singing = cue.song.singing else return "{written} Instrumental, so any key will do."
  range = cue.sung_range() else panic("a song that has a singer is sung")
  keys = wording.key_list(plan.keys_in_range(cue.song))
  "{written} {singing.singer} sings {range}. Fits {keys}."
}
