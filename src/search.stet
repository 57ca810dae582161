// How well a title fits what's typed into a search.
import unicode

// From best to worst: what's typed is the whole title, or begins it, or begins one of its words, or
// is somewhere inside it.
pub type Fit = whole | beginning | word | inside

// A character that's optional may be left out, as the j may that spells Đ as dj.
data Letter { char: Char, is_optional: Bool = false }

// Text as a search sees it: in lower case, without accents, and with one space between its words.
// That space is optional where just punctuation joins them, as in "rock'n'roll".
pub type Spelling { letters: List<Letter> }

pub fn Spelling.of(text: Str) -> Spelling {
  var letters = List<Letter>(), gap: Letter? = none
  for char in unicode.nfd(unicode.name_key(text)).chars {
    if char.is_space() {
      gap = Letter { char: ' ' }
    } else if is_punctuation(char) {
      if gap is none { gap = Letter { char: ' ', is_optional: true } }
    } else if not is_accent(char) {
      if gap.take() is some(space) and not letters.is_empty() { letters.push(space) }
      if char == 'đ' {
        letters.extend([Letter { char: 'd' }, Letter { char: 'j', is_optional: true }])
      } else {
        letters.push(Letter { char })
      }
    }
  }

  Spelling { letters }
}

pub fn is_accent(char: Char) -> Bool { char is '\u{300}'..='\u{36f}' }

// Signs such as + and ` count as punctuation, but pictures such as ♥ don't.
pub fn is_punctuation(char: Char) -> Bool {
  unicode.is_punctuation_or_symbol(char) and unicode.category(char) is not :other_symbol
}

// Returns none if the title doesn't have what's typed.
pub fn fit(title: Spelling, typed: Spelling) -> Fit? {
  letters = title.letters

  // For each place in the title, the best fit of the letters typed so far that ends there.
  var ends: List<Fit?> = [some(Fit.beginning)]
  for letter in letters {
    ends.push(if letter.char == ' ' { Fit.word } else { Fit.inside })
  }

  for wanted in typed.letters {
    var next = ends.map(earlier => if wanted.is_optional { earlier } else { none })
    for at, letter in letters {
      if letter.char == wanted.char { next[at + 1] = better(next[at + 1], ends[at]) }
      if letter.is_optional { next[at + 1] = better(next[at + 1], next[at]) }
    }

    if next.all(found => found is none) { return none }
    ends = next
  }

  if ends[letters.size] is some(:beginning) { return :whole }
  ends.filter_map(found => found).min_by(found => Int(found))
}

fn better(one: Fit?, other: Fit?) -> Fit? {
  if one is some(first) and other is some(second) and Int(second) < Int(first) { return other }
  one else other
}
