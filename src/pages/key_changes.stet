// The page with the band's table of key changes, and its limit on changes of tempo.
import extra/term_ui as ui
import extra/tui { Frame, Style }
import /src/app { App }
import /src/costs { Cost, Costs, KeyIndex, key_at, key_count, max_cost }
import /src/form
import /src/music { Key }
import /src/widgets { heading, muted, strong }
import /src/wording

const label_width = 5
const cell_width = 3
const header_height = 2

pub fn show(edit state: App) {
  move_selection(edit state)
  ui.canvas((edit frame) => draw_table(edit frame, state.gig().costs, state.from_key, state.to_key))
  from = key_at(state.from_key)
  to = key_at(state.to_key)
  cost = state.gig().costs.between(from, to)
  limit = state.gig().tempo_limit
  ui.separator()
  ui.label("{from} to {to} ({wording.key_change(from, to)}) costs {cost}. Lower is smoother.")
  ui.label("A join jolts if one song is over {limit}% faster than the other.")

  if widgets.is_edit_pressed() { state.form = form.for_cost(from, to, cost) }
  if ui.is_pressed(:char('+'), help: "more") { set_cost(edit state, from, to, cost + 1) }
  if ui.is_pressed(:char('-'), help: "less") { set_cost(edit state, from, to, cost - 1) }
  if ui.is_pressed(:char('a'), help: "copy to all keys") {
    if state.change(gig => gig.costs.copy_to_all_keys(from, to)) {
      state.notice = :done("That change now costs {cost} from every {from.mode.name} key.")
    }
  }

  if ui.is_pressed(:char('t'), help: "tempo limit") { state.form = form.for_tempo_limit(limit) }
}

fn set_cost(edit state: App, from: Key, to: Key, number: Int) {
  cost = Cost.of(number) else return state.refuse("A cost is from 0 to {max_cost}.")
  _ = state.change(gig => gig.costs.set(from, to, cost))
}

// The selection wraps around at the edges.
fn move_selection(edit state: App) {
  state.from_key = (state.from_key + step(:up, 'k', :down, 'j')).floor_mod(key_count)
  state.to_key = (state.to_key + step(:left, 'h', :right, 'l')).floor_mod(key_count)
}

fn step(back: tui.Key, back_letter: Char, forward: tui.Key, forward_letter: Char) -> Int {
  if ui.is_pressed(back) or ui.is_pressed(:char(back_letter)) { return -1 }
  if ui.is_pressed(forward) or ui.is_pressed(:char(forward_letter)) { 1 } else { 0 }
}

fn draw_table(edit frame: Frame, costs: Costs, from: KeyIndex, to: KeyIndex) {
  (first_row, end_row) = window(from, frame.rows - header_height)
  (first_column, end_column) = window(to, (frame.columns - label_width) / cell_width)
  frame.put(0, 1, "from", muted)
  for row in first_row..end_row {
    frame.put(
      0,
      header_height + row - first_row,
      "{key_at(row)}",
      if row == from { heading } else { strong },
    )
  }

  for column in first_column..end_column {
    x = label_width + (column - first_column) * cell_width
    key = key_at(column)
    if column == first_column or key.tonic == 0 {
      frame.put(x, 0, " to {key.mode.name}".pad_end(12), muted)
    }

    tonic_name = "{key}".trim_suffix(key.mode.suffix).pad_start(cell_width)
    frame.put(x, 1, tonic_name, if column == to { heading } else { strong })
    for row in first_row..end_row {
      cost = costs.between(key_at(row), key)
      style = Style { color: cost_color(cost), reverse: row == from and column == to }
      frame.put(x, header_height + row - first_row, "{cost}".pad_start(cell_width), style)
    }
  }
}

// The keys that fit in this many places, with the selected one as near the middle as it can be.
fn window(selected: KeyIndex, room: Int) -> (Size, Size) {
  count = room.clamp(0, key_count)
  first = (selected - count / 2).clamp(0, key_count - count)
  (first, first + count)
}

table cost_color(cost: Cost) -> tui.Color {
  0..=2 => :green
  3..=6 => :usual
  else  => :red
}
