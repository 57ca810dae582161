// Finds songs by their titles, as r, a and s do.
import random { Rng }
import ./samples { gig_of, kolo, small_songbook }
import ./screens { Screen, down }

// The demo's titles that the dialog lists, from the top.
fn listed(keys: Str) -> Text {
  var screen = Screen.demo()
  screen.press("j{keys}")
  titles = screen.state.gig().songbook.songs.map(song => song.title)

  // The dialog's left edge is in the sixth column, and it hides the set list's titles.
  in_dialog = screen.text.lines().filter(line => line.char_list().get(5) == '│')
  in_dialog.filter_map(line => titles.first_where(title => line.contains(title))).join(" / ")
}

test "a request finds its song without the punctuation, and with d or dj for Đ" {
  (typed, title) = each(
    (each("oj moravo", "Oj", "oj,  moravo"), "Oj, Moravo"),
    ("Jovano Jovanke", "Jovano, Jovanke"),
    (each("durdevdan", "djurdjevdan", "djurdevdan"), "Đurđevdan"),
  )

  var screen = Screen.demo()
  screen.press("r{typed}\rAna\r")
  expect screen.selection == "{title} Ana waiting"
}

test "a title's beginning comes before a word's, and that before the rest" {
  key = each("a", "s")
  expect listed("{key}ko") == "Užičko kolo / Makedonsko devojče / Tamo daleko"
  expect listed("{key}mo") == "Moravac / Oj, Moravo / Tamo daleko"
}

test "typing more of a title selects the first match again" {
  var screen = Screen.of(gig_of([]))
  screen.press("a{down.repeat(4)}an\r")
  expect screen.songs() == "Ajde Jano Dm"
}

test "a title that's typed in full adds that song, and not one that differs by accents" {
  var gig = gig_of([])
  for title in ["Kuca", "Kuća"] { gig.put_song(none, kolo(title, "D", 150)) }
  var screen = Screen.of(gig)
  screen.press("aKuća\r")
  expect screen.songs() == "Kuća D"
}

test "songs are found without regard to accents, and an empty search lists them all" {
  var book = small_songbook()
  for title in ["Čačak", "Kolo"] { book.put_song(none, kolo(title, "D", 150)) }
  expect find(book, "djurdj").map(at => book.songs[at].title) == ["Đurđevdan"]
  expect find(book, "ko").map(at => book.songs[at].title) == ["Kolo", "Užičko kolo"]
  expect find(book, "").size == 7 and find(book, "waltz").is_empty()
}

test "a whole title is found before one that only contains it" {
  book = Songbook { songs: [kolo("Brzo kolo", "D", 150), kolo("Kolo", "D", 150)] }
  expect find(book, "kolo") == [1, 0]
}

test "a whole title finds its own song first, whatever else the songbook has" (picks: List<u8>) {
  titles = ["Kuca", "Kuća", "Kuča", "Kuća moja", "Ah, kuća", "Djurdja", "Đurđa", "Djurđa"]
  var book = Songbook {}
  for pick in picks {
    title = titles[pick % titles.size]
    if book.song(title) is none { book.put_song(none, kolo(title, "D", 150)) }
  }

  for at, song in book.songs {
    for typed in [song.title, unicode.lower(song.title), unicode.nfd(song.title)] {
      expect find(book, typed).first() == at and book.song_like(typed) == song
      expect find(book, typed).sorted() == find(book, names.plain_spelling(typed)).sorted()
    }
  }
}

fn first_found(titles: [Str], typed: Str) -> Text {
  book = Songbook { songs: titles.map(title => kolo(title, "D", 150)) }
  book.songs[find(book, typed)[0]].title
}

test "of several whole titles, the nearest to what's typed comes first" {
  titles: List<Str> = ["Kuca moja", "Kuca, moja", "Kuća, moja", "Kuća moja!"]
  expect first_found(titles, "kuća moja!") == "Kuća moja!"
  expect first_found(titles, "kuća,  moja") == "Kuća, moja"
  expect first_found(titles, "kuca,  moja") == "Kuca, moja"
  expect first_found(titles, "kuća-moja") == "Kuća, moja"
}

test "a title of nothing but punctuation can be found, and doesn't head an empty search" {
  titles: List<Str> = ["Kolo", "?", "♥"]
  typed = each("?", "♥")
  expect first_found(titles, typed) == typed and first_found(titles, "") == "Kolo"
}

test "a title that only a search takes for another is still a song of its own" {
  var screen = Screen.demo()
  screen.press("rOj Moravo{down}\rAna\r")
  expect screen.selection == "Oj Moravo Ana waiting, not in the songbook"
  screen.press("\r\rG\r2/4\r100\r\r\r\r")
  expect screen.selection.contains("♥ Oj Moravo") and screen.shows("Oj, Moravo")
}

// Part of a title or of a search, and the plain spellings that it stands for.
data Spelled { text: Text, plain: List<Text> }

const letters: List<Spelled> = [
  Spelled { text: "Đ", plain: ["d", "dj"] },
  Spelled { text: "đ", plain: ["d", "dj"] },
  Spelled { text: "d", plain: ["d"] },
  Spelled { text: "J", plain: ["j"] },
  Spelled { text: "č", plain: ["c"] },
  Spelled { text: "c", plain: ["c"] },
]

const gaps: List<Spelled> = [
  Spelled { text: " ", plain: [" "] },
  Spelled { text: "  ", plain: [" "] },
  Spelled { text: ", ", plain: [" "] },
  Spelled { text: " – ", plain: [" "] },
  Spelled { text: "-", plain: ["", " "] },
  Spelled { text: "’", plain: ["", " "] },
]

fn Spelled.then_one_of(self, choices: [Spelled], edit rng: Rng) -> Spelled {
  next = choices[rng.below(choices.size)]
  Spelled {
    text: @text + next.text,
    plain: @plain.flat_map(start => next.plain.map(end => start + end)),
  }
}

fn drawn_text(edit rng: Rng, most_letters: Size) -> Spelled {
  var drawn = Spelled { text: if rng.chance(0.2) { "(" } else { "" }, plain: [""] }
  for at in 0..rng.between(1, most_letters) {
    if at > 0 and rng.chance(0.3) { drawn = drawn.then_one_of(gaps, edit rng) }
    drawn = drawn.then_one_of(letters, edit rng)
  }

  if rng.chance(0.2) { drawn.text.add("! ") }
  drawn
}

// The first group that any of their spellings puts a title in, from 0 for a whole title.
fn group_by_hand(title: Spelled, typed: Spelled) -> Int? {
  groups = title.plain.flat_map(whole => typed.plain.filter_map(part => {
    [whole == part, whole.starts_with(part), whole.contains(" {part}"), whole.contains(part)].find(
      true
    )
  }))

  groups.min()
}

test "a search lists just the titles that fit, group by group" (seed: u64) {
  var rng = random.new(seed), titles = List<Spelled>()
  for _ in 0..30 { titles.push(drawn_text(edit rng, 5)) }
  book = Songbook { songs: titles.map(title => kolo(title.text, "D", 150)) }
  for _ in 0..10 {
    typed = drawn_text(edit rng, 3)
    groups = titles.map(title => group_by_hand(title, typed))
    in_group = List.filled_by(
      4,
      group => List.filled_by(titles.size, at => at).filter(at => groups[at] == group),
    )
    found = find(book, typed.text)
    whole = found.first_items(in_group[0].size)
    expect whole.sorted() == in_group[0]
    expect found[whole.size..] == in_group[1] + in_group[2] + in_group[3]
    if titles.any(title => title.text == typed.text) {
      expect names.is_same_name(titles[found[0]].text, typed.text)
    }
  }
}
