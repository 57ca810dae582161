// Reads the screen and the cue sheet back from their text, as the leader and a player would.
import ./music { Key }
import ./samples { key }

// What both say about a song.
pub data SongLine {
  title: Text,
  key: Key,
  is_joined: Bool = false,
  jolts_in_meter: Bool = false,
  jolts_in_tempo: Bool = false,
}

pub type Line = song(SongLine) | medley(Text) | end

// Only the screen has pins, costs, and marks for started songs.
pub data ScreenRow { line: Line, is_pinned: Bool = false, cost: Int? = none, mark: Text = "" }

pub fn screen_row(text: Str) -> ScreenRow {
  words = text.words().filter(word => word is not "│" | "┃" | "♥" | "✓" | "▶")
  match words {
    ["└─"] => ScreenRow { line: :end }
    ["┌", name, cost] => ScreenRow { line: :medley(name), cost: cost.to_int() }
    [title, _singer, name, _meter, _tempo, ..] => {
      cost = words.get(5)?.to_int()
      song = SongLine {
        title,
        key: key(name.trim_suffix("*")),
        is_joined: cost is not none,
        jolts_in_meter: words.has("!") and words.has("meter"),
        jolts_in_tempo: words.has("!") and words.has("tempo"),
      }

      mark = text.words().filter(word => word is "✓" | "▶").join("")
      ScreenRow { line: :song(song), is_pinned: name.ends_with("*"), cost, mark }
    }
    else => panic("this isn't a row of the set list: {text}")
  }
}

// The set list's rows that are on the screen.
pub fn screen_rows(text: Str) -> List<ScreenRow> {
  if text.contains("The set list is empty.") { return [] }
  table_lines(text).map(line => screen_row(line))
}

// The requests page's rows, each as the guest, the title, and the status's first word.
pub fn screen_requests(text: Str) -> List<Text> {
  if text.contains("No requests yet.") { return [] }
  table_lines(text).map(line => {
    words = line.replace(",", "").words().map(word => "{word}")
    "{words[1]} {words[0]} {words[2]}"
  })
}

// The lines of a page's table, below the tabs and the columns' titles.
fn table_lines(text: Str) -> List<Text> {
  below = text.lines()[3..].map(line => "{line}")
  end = below.find_where(line => line.starts_with("──") or line.is_blank()) else panic("no end")
  copy below[..end]
}

// The requests are worded as in `screen_requests`. Each of `sounds` is a song's key, singer and
// notes.
pub data Sheet { lines: List<Line> = [], requests: List<Text> = [], sounds: List<Text> = [] }

pub fn sheet(text: Str) -> Sheet {
  var found = Sheet {}, lead_in = List<Str>(), title = "", count = 0
  for line in text.lines()[3..] {
    words = line.replace(",", "").words().map(word => "{word}")
    match words {
      [] | ["REQUESTS", "STILL", "WAITING"] => {}
      ["==", "stop", "=="] | ["--", "end", "of", _, "--"] => found.lines.push(:end)
      ["==", name, "=="] | ["--", name, "--"] => found.lines.push(:medley(name))
      [">", ..] | ["!", "JOLT:", ..] => lead_in.push(line)
      ["for", ..] => for guest in words[1..] { found.requests.push("{guest} {title} placed") }
      [song, "for", guest] => found.requests.push("{guest} {song} waiting")
      [number, song, name, ..] if number.to_int() == count + 1 => {
        (title, count) = (song, count + 1)
        found.lines.push(:song(SongLine {
          title,
          key: key(name),
          is_joined: lead_in.any(lead => lead.contains(">")),
          jolts_in_meter: lead_in.any(lead => lead.contains("meter")),
          jolts_in_tempo: lead_in.any(lead => lead.contains("tempo")),
        }))

        found.sounds.push("{name} {words[5..].join(" ")}")
        lead_in.clear()
      }
      else => panic("this isn't a line of a cue sheet: {line}")
    }
  }

  found
}
