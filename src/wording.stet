// How the screen and the cue sheet describe keys and joins.
import ./music { Key }
import ./plan { Join }

const intervals: [Str; 6] = [
  "a semitone", "a tone", "a minor 3rd", "a major 3rd", "a 4th", "a tritone",
]

pub fn key_change(from: Key, to: Key) -> Text {
  if from == to { return "same key" }
  step = from.step_to(to)
  if step == 0 { return "to {to.mode.name}" }
  interval = "{if step > 0 { "up" } else { "down" }} {intervals[step.abs() - 1]}"
  if from.mode == to.mode { interval } else { "{interval} to {to.mode.name}" }
}

pub fn key_list(keys: [Key]) -> Text {
  match keys.size {
    0 => "no key"
    12 => "any key"
    else => keys.map(key => "{key}").join(" ")
  }
}

pub fn jolt_flags(join: Join) -> Text {
  match (join.jolts.in_meter, join.jolts.in_tempo) {
    (true, true) => "! meter tempo"
    (true, false) => "! meter"
    (false, true) => "! tempo"
    (false, false) => ""
  }
}

// A few words for each jolt in the join.
pub fn jolts_in(join: Join) -> List<Text> {
  before = join.before.song
  after = join.after.song
  var jolts = List<Text>()
  if join.jolts.in_meter { jolts.push("meter {before.meter} to {after.meter}") }
  if join.jolts.in_tempo { jolts.push("tempo {before.tempo} to {after.tempo}") }
  jolts
}

fn change(from: Str, to: Str) -> Text? { key_change(try Key.read(from), try Key.read(to)) }

expect change("Am", "Am") == "same key"
expect change("Am", "A") == "to major"
expect change("G", "C") == "up a 4th"
expect change("C", "G") == "down a 4th"
expect change("C", "F#") == "up a tritone"
expect change("C", "Am") == "down a minor 3rd to minor"
