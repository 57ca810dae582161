// What makes two titles, or two singers' names, the same. Spaces and punctuation count here. A
// search is looser, but that only decides what it lists: see search.stet.
import unicode

// The names differ in nothing but case, so a songbook can't have both.
pub fn is_same_name(one: Str, other: Str) -> Bool {
  unicode.name_key(one) == unicode.name_key(other)
}

// The names differ in nothing but case and accents, so one may be typed for the other.
pub fn are_alike(one: Str, other: Str) -> Bool { plain_spelling(one) == plain_spelling(other) }

// A name as it would be typed in a hurry, in lower case and without accents.
pub fn plain_spelling(name: Str) -> Text {
  var plain = ""
  each_plain_char(name, (char, _) => plain.push_char(char))
  plain
}

// Passes on each character of that spelling, and whether it's the j that's added to spell Đ as dj.
pub fn each_plain_char(name: Str, handle: fn(Char, Bool)) {
  for char in unicode.nfd(unicode.name_key(name)).chars {
    if char == 'đ' {
      handle('d', false)
      handle('j', true)
    } else if not is_accent(char) {
      handle(char, false)
    }
  }
}

fn is_accent(char: Char) -> Bool { char is '\u{300}'..='\u{36f}' }
