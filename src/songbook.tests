import ./samples { kolo, range, small_songbook }

test "a name can't be used twice, in any case" {
  var book = small_songbook()
  book.check()
  book.put_song(none, kolo("UŽIČKO KOLO", "A", 140))
  expect book.check() fails :repeated_song("UŽIČKO KOLO")
  book.put_singer(none, Singer { name: "mira", range: range("A3-D5") })
  expect book.check() fails :repeated_singer("mira")
}

test "a song's singer has to be listed" {
  var book = small_songbook()
  book.singers.remove(1)
  expect book.check() fails :missing_singer("Đurđevdan", "Zoran")
}

test "a singer who's renamed keeps her songs" {
  var book = small_songbook()
  book.put_singer(0, Singer { name: "Mirjana", range: range("A3-D5") })
  expect book.songs.map(song => song.singing?.singer else "").join(",") == "Mirjana,Mirjana,Zoran,,"
}

test "songs are sorted and found without regard to accents" {
  var book = small_songbook()
  book.put_song(none, kolo("Čačak", "D", 150))
  book.put_song(none, kolo("Kolo", "D", 150))
  expect book.songs[2].title == "Čačak"
  expect book.search("djurdj").map(at => book.songs[at].title) == ["Đurđevdan"]
  expect book.search("ko").map(at => book.songs[at].title) == ["Kolo", "Užičko kolo"]
  expect book.search("").size == 7 and book.search("waltz").is_empty()
}

test "a whole title is found before one that only contains it" {
  book = Songbook { songs: [kolo("Brzo kolo", "D", 150), kolo("Kolo", "D", 150)] }
  expect book.search("kolo") == [1, 0]
}

test "a whole title finds its own song first, whatever else the songbook has" (picks: List<u8>) {
  titles = ["Kuca", "Kuća", "Kuča", "Kuća moja", "Ah, kuća", "Djurdja", "Đurđa", "Djurđa"]
  var book = Songbook {}
  for pick in picks {
    title = titles[pick % titles.size]
    if book.song(title) is none { book.put_song(none, kolo(title, "D", 150)) }
  }

  for at, song in book.songs {
    for typed in [song.title, unicode.lower(song.title), unicode.nfd(song.title)] {
      expect book.search(typed).first() == at and book.song_like(typed) == song
      expect book.search(typed).sorted() == book.search(plain_spelling(typed)).sorted()
    }
  }
}
