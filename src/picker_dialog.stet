// Finds a song by a few letters of its title.
import unicode
import extra/term_ui as ui
import ./app { App, Picker }
import ./form
import ./search
import ./songbook { Name, Song, Songbook }
import ./widgets { muted }

pub fn show(edit state: App) {
  plan = copy state.plan
  edit picker = state.picker else return
  purpose = picker.purpose
  var chosen: Name? = none, is_canceled = false
  ui.dialog("picker", purpose.title, width: :fixed(70), () => {
    chosen = search_box(plan.gig.songbook, edit picker)
    is_canceled = ui.is_pressed(:escape, help: "cancel")
    ui.key_help()
  })

  if is_canceled { state.picker = none }
  title = chosen else return
  state.picker = none
  match purpose {
    :lineup => state.add_to_lineup(title)
    :swap => state.swap_song(title)
    :request => state.form = form.for_request(title)
  }
}

// Returns the selected title when Enter is pressed.
fn search_box(book: Songbook, edit picker: Picker) -> Name? {
  is_entered = ui.text_input("title", edit picker.typed, placeholder: "type part of its title")
  if ui.has_changed("typed", picker.typed) { picker.selected = 0 }
  found = search.find(book, picker.typed)

  // A guest may ask for anything, so the last choice is just what was typed.
  is_unknown = picker.purpose is :request and book.song_like(picker.typed) is none
  unknown = if is_unknown { Name.of(unicode.trim(picker.typed)) } else { none }
  count = found.size + if unknown is none { 0 } else { 1 }
  picker.selected = ui.list("found", count, picker.selected, false, height: :fixed(10), index => {
    if found.get(index) is some(at) {
      song_line(book.songs[at])
    } else if unknown is some(title) {
      ui.label("{title} (not in the songbook)")
    }
  })

  ui.label(if count == 0 { "Nothing in the songbook matches." } else { "" }, style: muted)
  if not is_entered { return none }
  if found.get(picker.selected) is some(at) { book.songs[at].title } else { unknown }
}

fn song_line(song: Song) {
  ui.row(gap: 1, () => {
    ui.label(song.title, width: :fill)
    ui.label(song.singing?.singer else "-", width: :fixed(12))
    ui.label("{song.meter}", align: :right, width: :fixed(5))
    ui.label("{song.tempo}", align: :right, width: :fixed(4))
  })
}
