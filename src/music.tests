expect Range.read("C4-A4") == Range { low: 48, high: 57 }
expect Range.read("bb2 - f#4") == Range { low: 34, high: 54 }
expect Range.read("Cb4-B#4") == Range { low: 47, high: 60 }
expect Key.read("Bbm") == Key { tonic: 10, mode: :minor }
expect Key.read("Cb") == Key { tonic: 11, mode: :major }
expect Meter.read("7/8") == Meter { beats: 7, unit: 8 }

test "what isn't a range, a key or a meter is refused" {
  expect Range.read(each("", "C4", "C4-", "A4-C4", "C-G", "Cb0-C4", "C4-C10", "Č4-C5")) is none
  expect Key.read(each("", "m", "H", "Amm", "A4", "Đ")) is none
  expect Meter.read(each("", "4", "0/4", "4/3", "-2/4", "2/4/4")) is none
}

test "a range, a key or a meter reads back as it was written" (
  range: Range,
  key: Key,
  meter: Meter,
) {
  expect Range.read("{range}") == range
  expect Key.read("{key}") == key
  expect Meter.read("{meter}") == meter
}

test "a key has its usual spelling" {
  name = each("Db", "C#m", "Eb", "Ebm", "F#", "F#m", "Ab", "G#m", "Bb", "Bbm")
  expect Key.read(name) is some(key) and "{key}" == name
}
