// Playable gigs that are drawn from a seed. They have few songs, tempos and costs, so that repeats,
// ties and tempos right at the limit are common.
import random { Rng }
import ./by_hand { singable_keys }
import ./costs { Costs, key_at, key_count }
import ./gig { Gig }
import ./lineup { Lineup, Request, Row, Slot, Start }
import ./music { Key, Range }
import ./samples { meter, range }
import ./songbook { Name, Singer, Singing, Song, Songbook }

// Each name is one word, and none is part of another, so that a screen is easy to read back.
const titles: List<Name> = ["Biljana", "Čoček", "Đurđa", "Emina", "Fato", "Moravac", "Šano"]
pub const guests: List<Name> = ["Kum", "Baba", "Teča"]

pub fn gig(seed: u64, most_rows: Size = 12) -> Gig {
  var rng = random.new(seed)
  singers: List<Singer> = [
    Singer { name: "Mira", range: range("G3-D5") },
    Singer { name: "Zoran", range: range("A2-E4") },
  ]

  book = Songbook { singers, songs: titles.map(title => song(edit rng, title)) }
  var lineup = Lineup.of(rows(edit rng, book, rng.below(most_rows + 1)))
  for _ in 0..rng.below(4) {
    lineup.ask(Request { guest: pick(edit rng, guests), song: pick(edit rng, titles) })
  }

  Gig { songbook: book, lineup, tempo_limit: pick(edit rng, [0, 10, 15]), costs: table(edit rng) }
}

// A gig whose first songs were started in any keys that fit, however dear.
pub fn under_way(seed: u64, most_rows: Size = 12) -> Gig {
  var drawn = gig(seed, most_rows), rng = random.new(~seed), number = 0
  count = rng.between(1, max(by_hand.entries(drawn).size, 1))
  book = copy drawn.songbook
  for at, row in copy drawn.lineup.rows {
    :song(slot) = row else continue
    number += 1
    if number > count { break }
    chosen = book.song(slot.song) else panic("drawn songs are in the songbook")
    key = slot.pin else pick(edit rng, singable_keys(book, chosen))
    drawn.lineup.set_start(at, Start { number, key, sung: notes_in(book, chosen, key) })
  }

  drawn
}

// The lowest notes that the singer can sing in this key.
fn notes_in(book: Songbook, chosen: Song, key: Key) -> Range? {
  singing = try chosen.singing
  voice = (try book.singer(singing.singer)).range
  low = voice.low + (singing.melody.low + key.tonic - chosen.key.tonic - voice.low).floor_mod(12)
  Range { low, high: low + singing.melody.high - singing.melody.low }
}

fn pick<T: Copy>(edit rng: Rng, items: [T]) -> T { rng.choice(items) else panic("nothing to pick") }

// Both voices span 19 semitones, so a song may fit in one key, in several or in none.
fn song(edit rng: Rng, title: Name) -> Song {
  low = rng.between(36, 60)
  melody = Range { low, high: low + rng.between(10, 20) }
  singer = pick(edit rng, ["Mira", "Zoran"])
  Song {
    title,
    key: key_at(rng.below(key_count)),
    meter: meter(pick(edit rng, ["2/4", "2/4", "2/4", "4/4", "7/8"])),
    tempo: pick(edit rng, [100, 110, 111, 115, 116, 132]),
    singing: if rng.chance(0.75) { Singing { singer, melody } } else { none },
  }
}

// Medleys may be nested, empty or side by side, and a pin is seldom the written key.
fn rows(edit rng: Rng, book: Songbook, count: Size) -> List<Row> {
  var drawn = List<Row>(), open = 0
  for at in 0..count {
    if open < 3 and rng.chance(if open == 0 { 0.7 } else { 0.15 }) {
      drawn.push(:medley("Medley{at}"))
      open += 1
    } else if open > 0 and rng.chance(0.2) {
      drawn.push(:end)
      open -= 1
    } else {
      chosen = pick(edit rng, book.songs)
      key = rng.choice(singable_keys(book, chosen)) else continue
      pin = if rng.chance(0.35) { key } else { none }
      drawn.push(:song(Slot { song: chosen.title, pin, guests: rng.sample(guests, rng.below(3)) }))
    }
  }

  drawn + List.filled(open, Row.end)
}

fn table(edit rng: Rng) -> Costs {
  var drawn = Costs.usual()
  highest = pick(edit rng, [1, 9, 99])
  for from in 0..key_count {
    for to in 0..key_count { drawn.set(key_at(from), key_at(to), rng.between(0, highest)) }
  }

  drawn
}
