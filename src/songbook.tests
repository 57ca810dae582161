import ./samples { kolo, range, small_songbook }

test "a name can't be used twice, in any case" {
  var book = small_songbook()
  book.check()
  book.put_song(none, kolo("UŽIČKO KOLO", "A", 140))
  expect book.check() fails :repeated_song("UŽIČKO KOLO")
  book.put_singer(none, Singer { name: "mira", range: range("A3-D5") })
  expect book.check() fails :repeated_singer("mira")
}

test "a song's singer has to be listed" {
  var book = small_songbook()
  book.singers.remove(1)
  expect book.check() fails :missing_singer("Đurđevdan", "Zoran")
}

test "a singer who's renamed keeps her songs" {
  var book = small_songbook()
  book.put_singer(0, Singer { name: "Mirjana", range: range("A3-D5") })
  expect book.songs.map(song => song.singing?.singer else "").join(",") == "Mirjana,Mirjana,Zoran,,"
}

test "songs are sorted without regard to accents" {
  var book = small_songbook()
  book.put_song(none, kolo("Čačak", "D", 150))
  expect book.songs[2].title == "Čačak"
}
