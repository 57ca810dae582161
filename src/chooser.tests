fn key(name: Str) -> Key { Key.read(name) else panic("{name} isn't a key") }
fn range(text: Str) -> Range { Range.read(text) else panic("{text} isn't a range") }

fn sung(written: Str, melody: Str, voice: Str) -> Part {
  Part { written: key(written), vocal: Vocal { melody: range(melody), voice: range(voice) } }
}

fn key_names(part: Part) -> Text { part.allowed_keys().map(each_key => "{each_key}").join(" ") }

test "a melody may touch both ends of the voice, but not pass them" {
  expect key_names(sung("C", "C4-C5", "B3-D5")) == "C Db D B"
  expect key_names(sung("Am", "A3-E5", "A3-E5")) == "Am"
  expect key_names(sung("Am", "A3-F5", "A3-E5")) == ""
}

test "a low voice takes the song an octave down" {
  expect sung("C", "C4-C5", "A2-E4").shift_to(0) == -12
  expect sung("C", "C4-C5", "A2-E4").shift_to(9) == -15
}

test "an instrumental can be in any key, and a pin allows just one" {
  expect Part { written: key("G") }.allowed_keys().size == 12
  expect key_names(Part { written: key("G"), pin: key("A") }) == "A"
  expect key_names(Part { written: key("G"), pin: key("Am") }) == ""
  expect key_names(Part { ..sung("C", "C4-C5", "B3-D5"), pin: key("F") }) == ""
}
