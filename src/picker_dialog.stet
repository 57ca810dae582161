// Finds a song by a few letters of its title.
import extra/term_ui as ui
import ./app { App }
import ./songbook { Song }
import ./widgets { muted }

pub fn show(edit state: App) {
  plan = copy state.plan
  book = plan.gig.songbook
  edit picker = state.picker else return
  var chosen: Text? = none, is_canceled = false
  ui.dialog("picker", "Add a song to the set list", width: :fixed(70), () => {
    is_entered = ui.text_input("title", edit picker.typed, placeholder: "type part of its title")
    if ui.has_changed("typed", picker.typed) { picker.selected = 0 }
    found = book.search(picker.typed)
    picker.selected = ui.list(
      "found",
      found.size,
      picker.selected,
      false,
      height: :fixed(10),
      index => { song_line(book.songs[found[index]]) },
    )

    if found.is_empty() { ui.label("Nothing in the songbook matches.", style: muted) }
    if is_entered and found.get(picker.selected) is some(at) { chosen = book.songs[at].title }
    is_canceled = ui.is_pressed(:escape, help: "cancel")
    ui.key_help()
  })

  if is_canceled or chosen is not none { state.picker = none }
  if chosen is some(title) { state.add_to_lineup(title) }
}

fn song_line(song: Song) {
  ui.row(gap: 1, () => {
    ui.label(song.title, width: :fill)
    ui.label(song.singing?.singer else "-", width: :fixed(12))
    ui.label("{song.meter}", align: :right, width: :fixed(5))
    ui.label("{song.tempo}", align: :right, width: :fixed(4))
  })
}
