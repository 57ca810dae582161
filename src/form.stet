// What the user types into a dialog, and how it's read.
import unicode
import ./costs { Cost, max_cost }
import ./jolts { TempoLimit, max_tempo_limit }
import ./music { Key, Meter, Range, max_tempo }
import ./names
import ./songbook { Name, Singer, Singing, Song, Songbook }

pub table Field | label: Str | hint: Str {
  singer_name   | "Name"     | ""
  medley_name   | "Name"     | "such as First dance"
  guest         | "Guest"    | "who asked for it"
  voice         | "Range"    | "lowest and highest note, such as G3-E5"
  title         | "Title"    | ""
  key           | "Key"      | "as it's written, such as Am or Bb"
  meter         | "Meter"    | "such as 2/4 or 7/8"
  tempo         | "Tempo"    | "beats per minute"
  singer        | "Singer"   | "blank for an instrumental"
  melody        | "Melody"   | "lowest and highest note in that key, such as D4-F5"
  cost          | "Cost"     | "0 is seamless"
  tempo_limit   | "Percent"  | ""
}

// What a form is for. `replacing` is a position in the songbook or the lineup, or none to add to
// it.
pub type Purpose =
  | singer(replacing: Size?)
  | song(replacing: Size?)
  | medley(replacing: Size?)
  | request(song: Name)
  | requested_song(asked_for: Name)
  | cost(from: Key, to: Key)
  | tempo_limit

pub data Entry { field: Field, text: Text = "" }
pub data Mistake { field: Field, reason: Text }
pub data Form { purpose: Purpose, title: Text, entries: List<Entry>, problem: Text? = none }

pub fn for_singer(replacing: Size?, singer: Singer?) -> Form {
  Form {
    purpose: :singer(replacing),
    title: if replacing is none { "New singer" } else { "Edit singer" },
    entries: [entry(:singer_name, singer?.name), entry(:voice, singer?.range)],
  }
}

pub fn for_song(replacing: Size?, song: Song?) -> Form {
  Form {
    purpose: :song(replacing),
    title: if replacing is none { "New song" } else { "Edit song" },
    entries: [
      entry(:title, song?.title),
      entry(:key, song?.key),
      entry(:meter, song?.meter),
      entry(:tempo, song?.tempo),
      entry(:singer, song?.singing?.singer),
      entry(:melody, song?.singing?.melody),
    ],
  }
}

pub fn for_medley(replacing: Size?, name: Name?) -> Form {
  Form {
    purpose: :medley(replacing),
    title: if replacing is none { "New medley" } else { "Rename medley" },
    entries: [entry(:medley_name, name)],
  }
}

pub fn for_request(song: Name) -> Form {
  Form { purpose: :request(song), title: "Request for {song}", entries: [Entry { field: :guest }] }
}

// A new song, which starts with the title that a guest asked for.
pub fn for_requested_song(asked_for: Name) -> Form {
  var blank = for_song(none, none)
  blank.entries[0].text = asked_for
  Form { ..blank, purpose: :requested_song(asked_for) }
}

pub fn for_cost(from: Key, to: Key, cost: Cost) -> Form {
  Form {
    purpose: :cost(from, to),
    title: "From {from} to {to}",
    entries: [entry(:cost, some(cost))],
  }
}

pub fn for_tempo_limit(limit: TempoLimit) -> Form {
  Form {
    purpose: :tempo_limit,
    title: "The largest change of tempo that isn't a jolt",
    entries: [entry(:tempo_limit, some(limit))],
  }
}

fn entry<T: Shown>(field: Field, value: T?) -> Entry {
  Entry { field, text: if value is some(shown) { "{shown}" } else { "" } }
}

pub fn Form.read_singer(self) -> Singer {
  Singer { name: @name(:singer_name), range: @parsed<Range>(:voice) }
}

pub fn Form.read_song(self, book: Songbook) -> Song {
  Song {
    title: @name(:title),
    key: @read_key(),
    meter: @parsed<Meter>(:meter),
    tempo: @number(:tempo, 1, max_tempo),
    singing: @read_singing(book),
  }
}

// Some players write A minor as a small a, and others just don't bother with capitals.
fn Form.read_key(self) -> Key {
  key = @parsed<Key>(:key)
  typed = @typed(:key)
  if key.mode is :minor or typed[0] is 'A'..='G' { return key }
  major = typed[..1].upper_ascii() + typed[1..]
  reason = "could be major or minor, so type {major} for major or {major}m for minor"
  fail Mistake { field: :key, reason }
}

// A melody with no singer is a mistake, since no range would limit that song's key.
fn Form.read_singing(self, book: Songbook) -> Singing? {
  name = @typed(:singer)
  if name.is_empty() {
    if @typed(:melody).is_empty() { return none }
    fail Mistake { field: :singer, reason: "is needed, or else leave the melody blank too" }
  }

  singer = book.singers.first_where(listed => names.is_same_name(listed.name, name))
    else book.singers.first_where(listed => names.are_alike(listed.name, name))
    else fail Mistake { field: :singer, reason: "isn't on the Singers page" }
  Singing { singer: singer.name, melody: @parsed<Range>(:melody) }
}

pub fn Form.read_cost(self) -> Cost { @number(:cost, 0, max_cost) }

pub fn Form.read_tempo_limit(self) -> TempoLimit { @number(:tempo_limit, 0, max_tempo_limit) }

fn Form.typed(self, field: Field) -> Str {
  at = @entries.find_where(entry => entry.field == field) else panic("this form has no {field}")
  unicode.trim(@entries[at].text)
}

pub fn Form.name(self, field: Field) -> Name {
  Name.of(@typed(field)) else fail Mistake { field, reason: "can't be blank" }
}

fn Form.parsed<T: FromText>(self, field: Field) -> T {
  T.read(@typed(field)) else fail Mistake { field, reason: T.misfit }
}

fn Form.number(self, field: Field, lowest: Int, highest: Int) -> Int {
  claim if succeeds { lowest <= result <= highest }

  if @typed(field).to_int() is some(number) and lowest <= number <= highest { return number }
  fail Mistake { field, reason: "must be a whole number from {lowest} to {highest}" }
}
