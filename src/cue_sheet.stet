// The page that goes on the players' stands, as plain text.
import printf
import unicode
import ./plan { Cue, Plan }
import ./wording

const first_line = "CUE SHEET"
const margin = "      "
const waiting_heading = "REQUESTS STILL WAITING"
const waiting_margin = "    "

// The spaces that `unicode.format_table` puts between columns.
const column_gap = 2

// Given a `width`, titles are shortened so that each song's line fits in it as far as the tempo.
pub fn lines(plan: Plan, width: Int? = none) -> List<Text> {
  rows = plan.gig.lineup.rows
  songs = song_table(plan.cues, width)
  var sheet: List<Text> = [first_line, "", songs[0]], open_medleys = List<Text>()
  for at, row in rows {
    if open_medleys.is_empty() { sheet.push("") }
    match row {
      :medley(name) => {
        sheet.push(if open_medleys.is_empty() { "== {name} ==" } else { "{margin}-- {name} --" })
        open_medleys.push(name)
      }
      :end => {
        name = open_medleys.pop() else panic("a plan's medleys are paired")
        sheet.push(
          if open_medleys.is_empty() { "== stop ==" } else { "{margin}-- end of {name} --" }
        )
      }
      :song(slot) => {
        index = plan.cue_index(at) else panic("each song has a cue")
        sheet.append(lead_in(plan, index))
        sheet.push(songs[index + 1])
        if not slot.guests.is_empty() { sheet.push("{margin}for {slot.guests.join(", ")}") }
      }
    }
  }

  waiting = plan.gig.lineup.waiting
  if not waiting.is_empty() { sheet.append(["", waiting_heading]) }
  for request in waiting {
    sheet.push("{waiting_margin}{request.song}, for {request.guest}")
  }

  sheet.map(line => printf.replace_control_chars(line))
}

pub fn text(plan: Plan) -> Text { lines(plan).join("\n") + "\n" }

// Whether a file with these contents is empty, or is a cue sheet by its first line.
pub fn may_replace(contents: [u8]) -> Bool {
  rest = contents.strip_prefix(first_line) else return contents.is_empty()
  rest.is_empty() or rest.starts_with("\n") or rest.starts_with("\r\n")
}

// Whether a sheet differs from this plan's in more than the waiting requests.
pub fn is_out_of_date(sheet: Str, plan: Plan) -> Bool {
  without_waiting(sheet) != without_waiting(text(plan))
}

// A sheet that has anything but requests under that heading is returned whole.
fn without_waiting(sheet: Str) -> Str {
  (above, some(below)) = sheet.cut_text("\n{waiting_heading}\n") else return sheet
  are_requests =
    below.lines().all(line => line.starts_with(waiting_margin) and line.contains(", for "))
  if are_requests { above } else { sheet }
}

// A heading, and then a line for each cue, with the columns lined up.
fn song_table(cues: [Cue], width: Int?) -> List<Text> {
  var cells: List<List<Text>> = [["No", "Song", "Key", "Meter", "Tempo", "Singer", "Written in"]]
  for index, cue in cues {
    singer = if cue.song.singing is some(singing) and cue.sung_range() is some(range) {
      "{singing.singer} {range}"
    } else {
      "instrumental"
    }

    written = if cue.key() == cue.song.key { "" } else { "{cue.song.key}" }
    song = cue.song
    cells.push([
      "{index + 1}",
      song.title,
      "{cue.key()}",
      "{song.meter}",
      "{song.tempo}",
      singer,
      written,
    ])
  }

  if width is some(columns) { shorten_titles(edit cells, columns) }
  table_text = unicode.format_table(cells, [:right, :left, :left, :left, :right])
  table_text.lines().map(line => "{line.trim_end()}")
}

fn shorten_titles(edit cells: List<List<Text>>, width: Int) {
  (number, title, key, meter, tempo) = (0, 1, 2, 3, 4)
  others = [number, key, meter, tempo].sum(column => {
    column_gap + (cells.map(row => row[column].size).max() else panic("there's always a heading"))
  })

  // The heading stays whole, so the column can't be narrower than that.
  room = max(width - others, cells[0][title].size)
  for edit row in cells {
    shown = printf.replace_control_chars(row[title])
    if unicode.display_width(shown) > room { row[title] = unicode.truncate(shown, room) }
  }
}

// The lines that tell the players how to get into a song from the one before.
fn lead_in(plan: Plan, index: Size) -> List<Text> {
  join = plan.join_into(index) else return []
  var lead: List<Text> = ["{margin}> {wording.key_change(join.before.key(), join.after.key())}"]
  jolts = wording.jolts_in(join)
  if not jolts.is_empty() { lead.push("{margin}! JOLT: {jolts.join(", ")}") }
  lead
}
