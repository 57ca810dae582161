// Values for other tests to start from.
import ./gig { Gig }
import ./lineup { Lineup, Row, Slot }
import ./music { Key, Meter, Range, Tempo }
import ./songbook { Name, Singer, Singing, Song, Songbook }

pub const long_title = "Kad sam bio mlađan lovac ja, lovio sam lova razna svakojakog (duga verzija)"

// Pieces of a title, whose widths on the screen don't go by their sizes.
pub table Piece | text: Str {
  words         | "kolo kolo "
  accented      | "žč"
  combining     | "e\u{301}"
  wide          | "婚礼"
  emoji         | "❤\u{fe0f}👍🏽"
  control       | "\t\n"
  direction     | "\u{200e}\u{202e}"
}

pub fn key(name: Str) -> Key { Key.read(name) else panic("{name} isn't a key") }
pub fn range(text: Str) -> Range { Range.read(text) else panic("{text} isn't a range") }
pub fn meter(text: Str) -> Meter { Meter.read(text) else panic("{text} isn't a meter") }

pub fn kolo(title: Str, written: Str, tempo: Tempo) -> Song {
  Song { title, key: key(written), meter: meter("2/4"), tempo }
}

fn sung(title: Str, written: Str, signature: Str, tempo: Tempo, singer: Str, melody: Str) -> Song {
  singing = Singing { singer, melody: range(melody) }
  Song { title, key: key(written), meter: meter(signature), tempo, singing }
}

// Mira can sing Ajde Jano in Bm to Em, and Zoran can sing Đurđevdan only in Gm or G#m. The Aria
// is too wide for her.
pub fn small_songbook() -> Songbook {
  Songbook {
    singers: [
      Singer { name: "Mira", range: range("A3-D5") },
      Singer { name: "Zoran", range: range("G2-C#4") },
    ],
    songs: [
      sung("Ajde Jano", "Dm", "7/8", 120, "Mira", "C4-C5"),
      sung("Aria", "C", "4/4", 80, "Mira", "C4-C6"),
      sung("Đurđevdan", "Am", "4/4", 100, "Zoran", "A3-D5"),
      kolo("Moravac", "G", 130),
      kolo("Užičko kolo", "A", 140),
    ],
  }
}

// A gig with the small songbook. Each word is a song's title, "[" and a medley's name, or "]".
pub fn gig_of(words: [Str]) -> Gig {
  rows = words.map(word => {
    if word == "]" { return Row.end }
    if word.strip_prefix("[") is some(name) {
      Row.medley(name)
    } else {
      Row.song(Slot { song: word })
    }
  })

  Gig { songbook: small_songbook(), lineup: Lineup.of(rows) }
}

pub fn retitle(edit gig: Gig, from: Str, to: Name) {
  at = gig.songbook.songs.find_where(song => song.title == from) else panic("no such song")
  gig.put_song(at, Song { ..gig.songbook.songs[at], title: to })
}
