// The page with the band's singers and their ranges.
import extra/term_ui as ui
import /src/app { App }
import /src/form
import /src/widgets

const columns = [
  ui.TableColumn { title: "Singer" },
  ui.TableColumn { title: "Range", width: :fixed(10) },
  ui.TableColumn { title: "Songs", width: :fixed(5) },
]

pub fn show(edit state: App) {
  if ui.is_pressed(:char('a'), help: "add") { state.form = form.for_singer(none, none) }
  plan = copy state.plan
  book = plan.gig.songbook
  if book.singers.is_empty() {
    return widgets.empty_page("No singers yet. Press a to add one.")
  }

  selected = ui.table_list("singers", columns, book.singers.size, state.singer, (row, column) => {
    singer = book.singers[row]
    match column {
      0 => ui.label(singer.name)
      1 => ui.label("{singer.range}")
      else =>
        ui.label("{book.songs.count(song => song.singing?.singer == singer.name)}", align: :right)
    }
  })

  at = widgets.move_by_letters(selected, book.singers.size)
  state.singer = at
  if widgets.is_edit_pressed() { state.form = form.for_singer(at, book.singers[at]) }
  if ui.is_pressed(:char('d'), help: "delete") {
    _ = state.change(gig => { gig.songbook.singers.remove(at) })
  }
}
