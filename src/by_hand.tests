// The spec's rules, worked out slowly from what the leader entered. Tests compare the program with
// these, so they use none of its logic, apart from looking up a cost.
import ./gig { Gig }
import ./lineup { Slot }
import ./music { Key }
import ./songbook { Song, Songbook }

// A song of the set list. `after` is the one that runs into it, or none if the band stops first.
pub data Entry { slot: Slot, song: Song, after: Song? }

pub fn entries(gig: Gig) -> List<Entry> {
  var found = List<Entry>(), open = 0, after: Song? = none
  for row in gig.lineup.rows {
    match row {
      :medley(_) => open += 1
      :end => open -= 1
      :song(slot) => {
        song = gig.songbook.songs.first_where(listed => listed.title == slot.song)
          else panic("{slot.song} isn't in the songbook")
        found.push(Entry { slot, song, after })
        after = song
      }
    }

    if open == 0 { after = none }
  }

  found
}

pub fn started_count(gig: Gig) -> Size { entries(gig).count(entry => entry.slot.start is not none) }

// The selected row, or the last started song's if that's further down.
pub fn request_row(gig: Gig, selected: Size) -> Size {
  var found = selected
  for at, row in gig.lineup.rows {
    if at > found and row is :song(slot) and slot.start is not none { found = at }
  }

  found
}

// The playing song's row, if the band stops after it or it's the last.
pub fn row_that_may_be_over(gig: Gig) -> Size? {
  if entries(gig).get(started_count(gig))?.after is not none { return none }
  gig.lineup.rows.find_last_where(row => row is :song(slot) and slot.start is not none)
}

// The rows of the outermost medley that a row belongs to, from its heading to its end. A song
// that's in none is by itself.
fn outermost_rows(gig: Gig, selected: Size) -> List<Size> {
  var found = List<Size>(), open = 0
  for at, row in gig.lineup.rows {
    if open == 0 { found.clear() }
    found.push(at)
    if row is :medley(_) { open += 1 }
    if row is :end { open -= 1 }
    if at >= selected and open == 0 { break }
  }

  found
}

// The row that b shares. That's the selected one if it has this song. Or else it's the first in its
// outermost medley, from the playing song down if that's in there, and otherwise from the selected.
// It's never a song that may be over.
pub fn shared_row(gig: Gig, title: Str, selected: Size) -> Size? {
  rows = gig.lineup.rows
  medley = outermost_rows(gig, selected)
  over = row_that_may_be_over(gig)
  rows_of_it = medley.filter(at => rows[at] is :song(slot) and slot.song == title and at != over)
  if rows_of_it.has(selected) { return selected }
  playing = rows.find_last_where(row => row is :song(slot) and slot.start is not none)
  from = if playing is some(at) and medley.has(at) { at } else { selected }
  rows_of_it.first_where(at => at >= from)
}

// The keys in which the singer can reach the whole melody, in some octave.
pub fn singable_keys(book: Songbook, song: Song) -> List<Key> {
  var keys = List<Key>()
  singing = song.singing else return List.filled_by(12, tonic => Key { ..song.key, tonic })
  voice = book.singers.first_where(singer => singer.name == singing.singer)?.range
    else panic("{singing.singer} isn't a singer")
  for shift in voice.low - singing.melody.low..=voice.high - singing.melody.high {
    keys.push_unique(Key { ..song.key, tonic: (song.key.tonic + shift + 120) % 12 })
  }

  keys
}

pub fn Entry.keys(self, book: Songbook) -> List<Key> {
  if @slot.start is some(start) { return [start.key] }
  singable_keys(book, @song).filter(key => @slot.pin is none or @slot.pin == key)
}

pub fn Entry.jolts_in_meter(self) -> Bool { @after is some(last) and last.meter != @song.meter }

pub fn Entry.jolts_in_tempo(self, limit: Int) -> Bool {
  last = @after else return false
  100 * max(last.tempo, @song.tempo) > (100 + limit) * min(last.tempo, @song.tempo)
}

pub fn jolt_count(gig: Gig) -> Int {
  songs = entries(gig)
  songs.count(entry => entry.jolts_in_meter())
    + songs.count(entry => entry.jolts_in_tempo(gig.tempo_limit))
}

// The least that the whole evening's key changes can cost.
pub fn lowest_cost(gig: Gig) -> Int {
  // For each key that the latest song can be in, the cheapest way to get there.
  var cheapest: List<(Key, Int)> = [(Key { tonic: 0, mode: :major }, 0)]
  for entry in entries(gig) {
    cheapest = entry.keys(gig.songbook).map(to => {
      totals = cheapest.map(((from, so_far)) => {
        so_far + if entry.after is none { 0 } else { gig.costs.between(from, to) }
      })

      (to, totals.min() else panic("the song before has no key"))
    })
  }

  cheapest.map(((_, cost)) => cost).min() else panic("the last song has no key")
}
