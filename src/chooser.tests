import ./samples { key, range }

fn sung(written: Str, melody: Str, voice: Str) -> Part {
  Part { written: key(written), vocal: Vocal { melody: range(melody), voice: range(voice) } }
}

fn key_names(part: Part) -> Text { part.allowed_keys().map(each_key => "{each_key}").join(" ") }

test "a melody may touch both ends of the voice, but not pass them" {
  expect key_names(sung("C", "C4-C5", "B3-D5")) == "C Db D B"
  expect key_names(sung("Am", "A3-E5", "A3-E5")) == "Am"
  expect key_names(sung("Am", "A3-F5", "A3-E5")) == ""
}

test "a low voice takes the song an octave down" {
  expect sung("C", "C4-C5", "A2-E4").shift_to(0) == -12
  expect sung("C", "C4-C5", "A2-E4").shift_to(9) == -15
}

test "an instrumental can be in any key, and a pin allows just one" {
  expect Part { written: key("G") }.allowed_keys().size == 12
  expect key_names(Part { written: key("G"), pin: key("A") }) == "A"
  expect key_names(Part { written: key("G"), pin: key("Am") }) == ""
  expect key_names(Part { ..sung("C", "C4-C5", "B3-D5"), pin: key("F") }) == ""
}

fn chosen_keys(parts: [Part], costs: Costs = Costs.usual()) -> Text {
  shifts = choose(parts, costs)
  List.filled_by(parts.size, at => "{parts[at].written.shifted(shifts[at])}").join(" ")
}

fn pinned(name: Str) -> Part { Part { written: key(name), pin: key(name) } }

test "a song by itself stays as near to its written key as its singer can go" {
  expect chosen_keys([]) == ""
  expect chosen_keys([sung("G", "D4-D5", "G3-G5")]) == "G"
  expect chosen_keys([sung("G", "D4-D5", "G3-C5")]) == "F"
}

test "a later song changes the keys before it" {
  free = sung("C", "C4-C5", "G3-G5")
  expect chosen_keys([free, free]) == "C C"
  expect chosen_keys([free, free, pinned("D")]) == "D D D"
  expect chosen_keys([free, free, Part { ..pinned("D"), is_joined: false }]) == "C C D"
}

test "the chooser takes a dearer first change to avoid a much dearer second one" {
  // Staying in C is free, but then F# costs 9. Going through B costs 7 and 2, and Db 3 and 1.
  expect chosen_keys([pinned("C"), sung("C", "C4-C5", "B3-C#5"), pinned("F#")]) == "C Db F#"
}

test "the chooser says which song has no key" {
  parts = [pinned("C"), sung("C", "C4-C5", "C4-B4"), pinned("C")]
  expect choose(parts, Costs.usual()) fails NoKey { at: 1 }
}

// The lowest cost and then drift of the songs from `at` on, by trying every key in every octave.
fn best_by_search(parts: [Part], costs: Costs, at: Size, before: Key?) -> (Int, Int)? {
  part = parts.get(at) else return (0, 0)
  var best: (Int, Int)? = none
  for step in -5..=6 {
    now = Key { tonic: (part.written.tonic + step + 12) % 12, mode: part.written.mode }
    if part.pin is not none and part.pin != now { continue }
    if part.vocal is some(vocal) {
      shifts = List.filled_by(21, octaves => step + 12 * (octaves - 10))
      is_singable = shifts.any(shift => {
        vocal.melody.low + shift >= vocal.voice.low
          and vocal.melody.high + shift <= vocal.voice.high
      })

      if not is_singable { continue }
    }

    (cost, drift) = try best_by_search(parts, costs, at + 1, now)
    change = if part.is_joined and before is some(from) { costs.between(from, now) } else { 0 }
    total = (cost + change, drift + step.abs())
    if best is some(lowest) and lowest <= total { continue }
    best = total
  }

  best
}

type Slack = Int where 0 <= it <= 6
type Bottom = Int where 30 <= it <= 60

// A part that can be sung in a few keys.
data Drawn { written: Key, melody_low: Bottom, voice_low: Bottom, slack: Slack, is_joined: Bool }

fn Drawn.part(self) -> Part {
  melody = Range { low: @melody_low, high: @melody_low + 12 }
  voice = Range { low: @voice_low, high: @voice_low + 12 + @slack }
  Part { written: @written, vocal: Vocal { melody, voice }, is_joined: @is_joined }
}

test "the chooser agrees with a search of every choice" (
  first: Part,
  rest: [Drawn; 3],
  costs: Costs,
) {
  parts = [first] + rest.map(drawn => drawn.part())
  best = best_by_search(parts, costs, 0, none) else {
    expect choose(parts, costs) fails NoKey { at: 0 }
    return
  }

  shifts = choose(parts, costs)
  keys = List.filled_by(parts.size, at => parts[at].written.shifted(shifts[at]))
  var cost = 0, drift = 0
  for at, part in parts {
    if at > 0 and part.is_joined { cost += costs.between(keys[at - 1], keys[at]) }
    drift += part.written.step_to(keys[at]).abs()
  }

  expect (cost, drift) == best
}
