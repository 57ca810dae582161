// Notes, ranges, keys and meters, and how musicians write them.

pub const octave = 12

// A note without its octave, in semitones above C.
pub type Tonic = Int where 0 <= it < octave

// A note in semitones above C0, up to B9. Middle C is C4.
pub type Pitch = Int where 0 <= it < 10 * octave

// The lowest and highest notes of a melody or a voice.
pub data Range { low: Pitch, high: Pitch } where low <= high

// In semitones.
pub fn Range.width(self) -> Int { @high - @low }

// Returns none if that would pass C0 or B9.
pub fn Range.shifted(self, shift: Int) -> Range? {
  Range { low: try Pitch.of(@low + shift), high: try Pitch.of(@high + shift) }
}

pub table Mode | suffix: Str {
  major        | ""
  minor        | "m"
}

pub data Key { tonic: Tonic, mode: Mode }

pub type Beats = Int where it >= 1
pub type BeatUnit = Int where it is 1 | 2 | 4 | 8 | 16 | 32
pub data Meter { beats: Beats, unit: BeatUnit }

pub const max_tempo = 999

// In beats per minute.
pub type Tempo = Int where 1 <= it <= max_tempo

const note_names: [Str; octave] = ["C", "C#", "D", "Eb", "E", "F", "F#", "G", "G#", "A", "Bb", "B"]

table letter_semitones(letter: u8) -> Int? {
  'c'  => 0
  'd'  => 2
  'e'  => 4
  'f'  => 5
  'g'  => 7
  'a'  => 9
  'b'  => 11
  else => none
}

// Reads a letter and any sharp or flat. Returns the semitones above C, which are -1 for Cb and 12
// for B#, and the rest of the text.
fn read_note_name(text: Str) -> (Int, Str)? {
  natural = try letter_semitones((try text.get(0)).lower_ascii())
  rest = text[1..]
  if rest.strip_prefix("#") is some(after) { return (natural + 1, after) }
  if rest.strip_prefix("b") is some(after) { return (natural - 1, after) }
  (natural, rest)
}

fn read_pitch(text: Str) -> Pitch? {
  (semitones, digits) = try read_note_name(text)
  if digits.size != 1 { return none }
  Pitch.of(Int(try digits[0].to_digit(10)) * octave + semitones)
}

fn pitch_name(pitch: Pitch) -> Text { "{note_names[pitch % octave]}{pitch / octave}" }

pub Range is Shown {
  fn text(self) -> Text { "{pitch_name(@low)}-{pitch_name(@high)}" }
}

pub Range is FromText {
  misfit = "must be a low note and a high note, such as G3-E5"

  fn read(text: Str) -> Range? {
    (first, second) = text.cut('-')
    low = try read_pitch(first.trim())
    high = try read_pitch((try second).trim())
    if low <= high { Range { low, high } } else { none }
  }
}

// Each key is spelled the way that takes fewer sharps or flats.
pub Key is Shown {
  fn text(self) -> Text {
    match (@tonic, @mode) {
      (1, :major) => "Db"
      (8, :major) => "Ab"
      else => "{note_names[@tonic]}{@mode.suffix}"
    }
  }
}

pub Key is FromText {
  misfit = "must be A to G, then any # or b, then m if it's minor, such as Bb or F#m"

  fn read(text: Str) -> Key? {
    (semitones, suffix) = try read_note_name(text)
    mode = try Mode.all.first_where(mode => mode.suffix == suffix)
    Key { tonic: semitones.floor_mod(octave), mode }
  }
}

pub Meter is Shown {
  fn text(self) -> Text { "{@beats}/{@unit}" }
}

pub Meter is FromText {
  misfit = "must be a time signature, such as 2/4 or 7/8"

  fn read(text: Str) -> Meter? {
    (beats, unit) = text.cut('/')
    Meter {
      beats: try Beats.of(try beats.to_int()),
      unit: try BeatUnit.of(try (try unit).to_int()),
    }
  }
}

// The key that's `shift` semitones higher, or lower if that's negative.
pub fn Key.shifted(self, shift: Int) -> Key {
  claim result.mode == @mode and (result.tonic - @tonic - shift) % octave == 0

  Key { tonic: (@tonic + shift).floor_mod(octave), mode: @mode }
}

// The shortest way to another key's tonic, from 5 semitones down to 6 up.
pub fn Key.step_to(self, other: Key) -> Int {
  claim -5 <= result <= 6 and @shifted(result).tonic == other.tonic

  (other.tonic - @tonic + 5).floor_mod(octave) - 5
}
