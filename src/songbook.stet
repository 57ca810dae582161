// The band's singers, and the songs that it knows. Each is known by its name.
import unicode
import ./jolts { Pulse }
import ./music { Key, Meter, Range, Tempo }
import ./names
import ./refusal { Refusal, blamed_song }

pub type Name = Text where not it.is_blank(), "can't be blank"

pub data Singer { name: Name, range: Range }

// `melody` is the tune's range in the song's written key.
pub data Singing { singer: Name, melody: Range }

// An instrumental has no `singing`.
pub data Song { title: Name, key: Key, meter: Meter, tempo: Tempo, singing: Singing? = none }

pub data Songbook { singers: List<Singer> = [], songs: List<Song> = [] }

pub fn Song.pulse(self) -> Pulse { Pulse { meter: @meter, tempo: @tempo } }

// What this song becomes when it's edited to `typed`. Given another key of the same kind, a melody
// that's untouched moves with it.
pub fn Song.edited_to(self, typed: Song) -> Song {
  singing = typed.singing else return typed
  if typed.key.mode != @key.mode or singing.melody != @singing?.melody { return typed }

  // The way back is up for a tritone, so this is down.
  shift = -typed.key.step_to(@key)
  melody = singing.melody.shifted(shift) else fail Refusal.melody_off_scale(@title, typed.key)
  Song { ..typed, singing: Singing { ..singing, melody } }
}

pub fn Songbook.singer(self, name: Str) -> Singer? {
  claim if result is some(singer) { singer.name == name and @singers.has(singer) }
  claim if result is none {
    every singer in @singers { singer.name != name }
  }

  @singers.first_where(singer => singer.name == name)
}

pub fn Songbook.song(self, title: Str) -> Song? {
  claim if result is some(song) { song.title == title and @songs.has(song) }
  claim if result is none {
    every song in @songs { song.title != title }
  }

  @songs.first_where(song => song.title == title)
}

// The song with this title in any case, or else one whose title differs in accents too.
pub fn Songbook.song_like(self, title: Str) -> Song? {
  claim if result is some(found) {
    @songs.has(found) and names.are_alike(found.title, title)
  } else {
    every song in @songs { not names.are_alike(song.title, title) }
  }

  // A song that only looks like it is never taken in place of the very one.
  claim every song in @songs {
    if unicode.name_key(song.title) == unicode.name_key(title) {
      result is some(found) and unicode.name_key(found.title) == unicode.name_key(title)
    }
  }

  if @song(title) is some(exact) { return exact }
  wanted = names.plain_spelling(title)
  alike = @songs.filter(song => names.plain_spelling(song.title) == wanted)
  alike.first_where(song => names.is_same_name(song.title, title)) else alike.first()
}

// Each name means one singer or song, whatever its case, and every song's singer is listed.
pub spec fn is_consistent(book: Songbook) -> Bool {
  has_distinct_singers(book, book.singers.size)
    and has_distinct_songs(book, book.songs.size)
    and every song in book.songs { has_singer_of(book, song) }
}

pub spec fn has_distinct_singers(book: Songbook, count: Int) -> Bool {
  every i in 0..min(count, book.singers.size) {
    every j in 0..i {
      unicode.name_key(book.singers[i].name) != unicode.name_key(book.singers[j].name)
    }
  }
}

pub spec fn has_distinct_songs(book: Songbook, count: Int) -> Bool {
  every i in 0..min(count, book.songs.size) {
    every j in 0..i {
      unicode.name_key(book.songs[i].title) != unicode.name_key(book.songs[j].title)
    }
  }
}

pub spec fn has_singer_of(book: Songbook, song: Song) -> Bool {
  if song.singing is some(singing) { book.singer(singing.singer) is not none } else { true }
}

pub fn Songbook.check(self) {
  claim succeeds == is_consistent(self)
  claim if fails Refusal(refusal) { blamed_song(refusal) is none }

  var names = Set<Text>(), titles = Set<Text>()
  for at, singer in @singers {
    invariant has_distinct_singers(self, at)
    invariant every name: Text {
      names.has(name) == any i in 0..at { unicode.name_key(@singers[i].name) == name }
    }

    if not names.add(unicode.name_key(singer.name)) { fail Refusal.repeated_singer(singer.name) }
  }

  for at, song in @songs {
    invariant has_distinct_songs(self, at)
    invariant every title: Text {
      titles.has(title) == any i in 0..at { unicode.name_key(@songs[i].title) == title }
    }

    invariant every i in 0..at { has_singer_of(self, @songs[i]) }

    if not titles.add(unicode.name_key(song.title)) { fail Refusal.repeated_song(song.title) }
    if song.singing is some(singing) and @singer(singing.singer) is none {
      fail Refusal.missing_singer(song.title, singing.singer)
    }
  }
}

// Adds a singer, or replaces the one at a position, whose songs then follow any change of name.
pub fn Songbook.put_singer(edit self, replacing: Size?, singer: Singer) {
  at = replacing else return @singers.push(singer)
  old_name = replace(edit @singers[at], singer).name
  for edit song in @songs {
    if edit song.singing is some(singing) and singing.singer == old_name {
      singing.singer = singer.name
    }
  }
}

// Adds a song, or replaces the one at a position. The songs are kept in order of title.
pub fn Songbook.put_song(edit self, replacing: Size?, song: Song) {
  if replacing is some(at) { @songs[at] = song } else { @songs.push(song) }
  @songs.sort_by(listed => names.plain_spelling(listed.title))
}
