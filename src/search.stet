// Which titles a search lists, and in what order. Nothing here makes two titles the same: that's in
// names.stet.
import unicode
import ./names
import ./songbook { Songbook }

// The positions of the songs whose titles have this text, with the best fits first.
pub fn find(book: Songbook, typed: Str) -> List<Size> {
  if typed.is_blank() { return List.filled_by(book.songs.size, at => at) }
  wanted = Spelling.of(typed)
  var groups = Fit.all.map(_ => List<Size>())
  for at, song in book.songs {
    if fit(Spelling.of(song.title), wanted) is some(found) { groups[Int(found)].push(at) }
  }

  groups[Int(Fit.whole)].sort_by(at => Mismatch.between(book.songs[at].title, typed))
  groups.flat_map(group => copy group)
}

// From best to worst: what's typed is the whole title, or begins it, or begins one of its words, or
// is somewhere inside it.
type Fit = whole | beginning | word | inside

// A character that's optional may be left out, as the j may that spells Đ as dj.
data Letter { char: Char, is_optional: Bool = false }

// Text as a search sees it: in lower case, without accents, and with one space between its words.
// That space is optional where just punctuation joins them, as in "rock'n'roll".
type Spelling { letters: List<Letter> }

fn Spelling.of(text: Str) -> Spelling {
  var letters = List<Letter>(), gap: Letter? = none
  names.each_plain_char(text, (char, is_added) => {
    if char.is_space() {
      gap = Letter { char: ' ' }
    } else if is_punctuation(char) {
      if gap is none { gap = Letter { char: ' ', is_optional: true } }
    } else {
      if gap.take() is some(space) and not letters.is_empty() { letters.push(space) }
      letters.push(Letter { char, is_optional: is_added })
    }
  })

  Spelling { letters }
}

// Signs such as + and ` count as punctuation, but pictures such as ♥ don't.
fn is_punctuation(char: Char) -> Bool {
  unicode.is_punctuation_or_symbol(char) and unicode.category(char) is not :other_symbol
}

// Returns none if the title doesn't have what's typed.
fn fit(title: Spelling, typed: Spelling) -> Fit? {
  letters = title.letters

  // For each place in the title, the best fit of the letters typed so far that ends there.
  var ends: List<Fit?> = [some(Fit.beginning)]
  for letter in letters {
    ends.push(if letter.char == ' ' { Fit.word } else { Fit.inside })
  }

  for wanted in typed.letters {
    var next = ends.map(earlier => if wanted.is_optional { earlier } else { none })
    for at, letter in letters {
      if letter.char == wanted.char { next[at + 1] = better(next[at + 1], ends[at]) }
      if letter.is_optional { next[at + 1] = better(next[at + 1], next[at]) }
    }

    if next.all(found => found is none) { return none }
    ends = next
  }

  if ends[letters.size] is some(:beginning) { return :whole }
  ends.filter_map(found => found).min_by(found => Int(found))
}

fn better(one: Fit?, other: Fit?) -> Fit? {
  if one is some(first) and other is some(second) and Int(second) < Int(first) { return other }
  one else other
}

// How a whole title differs from what's typed. This sorts the very title first, then those with its
// punctuation, and then those with its accents.
data Mismatch { in_more_than_case: Bool, in_punctuation: Bool, in_accents: Bool }

Mismatch is Ordered

fn Mismatch.between(title: Str, typed: Str) -> Mismatch {
  Mismatch {
    in_more_than_case: not names.is_same_name(title, typed),
    in_punctuation: not names.are_alike(single_spaced(title), single_spaced(typed)),
    in_accents: not names.is_same_name(run_together(title), run_together(typed)),
  }
}

fn single_spaced(name: Str) -> Text { unicode.words(name).join(" ") }

fn run_together(name: Str) -> Text {
  unicode.split_where(name, char => char.is_space() or is_punctuation(char)).join("")
}
