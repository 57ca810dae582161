// The page with every song that the band knows.
import extra/term_ui as ui
import /src/app { App }
import /src/form
import /src/plan { Plan }
import /src/songbook { Song }
import /src/widgets { alarm }
import /src/wording

table Column | title: Str | width: ui.Length | align: ui.Align {
  song       | "Song"     | :fill            | :left
  singer     | "Singer"   | :percent(15)     | :left
  melody     | "Melody"   | :fixed(8)        | :left
  key        | "Key"      | :fixed(4)        | :left
  meter      | "Meter"    | :fixed(5)        | :right
  tempo      | "Tempo"    | :fixed(5)        | :right
}

pub fn show(edit state: App) {
  if ui.is_pressed(:char('a'), help: "add") { state.form = form.for_song(none, none) }
  plan = copy state.plan
  book = plan.gig.songbook
  if book.songs.is_empty() {
    return widgets.empty_page("No songs yet. Press a to add one.")
  }

  columns = Column.all.map(column => ui.TableColumn { title: column.title, width: column.width })
  selected = ui.table_list("songs", columns, book.songs.size, state.song, (row, index) => {
    column = Column.all[index]
    ui.label(cell(book.songs[row], column), align: column.align)
  })

  at = widgets.move_by_letters(selected, book.songs.size)
  state.song = at
  ui.separator()
  details(plan.value, book.songs[at])
  if widgets.is_edit_pressed() { state.form = form.for_song(at, book.songs[at]) }
  if ui.is_pressed(:char('d'), help: "delete") {
    _ = state.change(gig => { gig.songbook.songs.remove(at) })
  }
}

fn cell(song: Song, column: Column) -> Text {
  match column {
    :song => song.title
    :singer => song.singing?.singer else "-"
    :melody => if song.singing is some(singing) { "{singing.melody}" } else { "" }
    :key => "{song.key}"
    :meter => "{song.meter}"
    :tempo => "{song.tempo}"
  }
}

fn details(plan: Plan, song: Song) {
  singing = song.singing else return ui.label("Instrumental, so any key will do.")
  keys = plan.keys_in_range(song)
  if keys.is_empty() {
    ui.label("Too wide for {singing.singer} in any key, so it can't be played.", style: alarm)
  } else {
    ui.label("{singing.singer} can sing it in {wording.key_list(keys)}.")
  }
}
