// Chooses how far to transpose each song of a set, so that the key changes cost as little as they
// can. A *shift* is a number of semitones, and is negative for down.
import ./music { Key, Range, Tonic, octave }

// A song as its singer has to manage it.
pub data Vocal { melody: Range, voice: Range }

// What limits one song's key. `melody` is in the written key, and an instrumental has no `vocal`.
pub data Part {
  written: Key,
  vocal: Vocal? = none,
  pin: Key? = none,
  // False if the band stops before this song, so that the change of key is free.
  is_joined: Bool = true,
}

// No melody can move further than this and stay in any voice.
pub type Shift = Int where -10 * octave < it < 10 * octave

pub spec fn is_allowed(part: Part, shift: Int) -> Bool {
  is_in_range = if part.vocal is some(vocal) {
    vocal.voice.low <= vocal.melody.low + shift and vocal.melody.high + shift <= vocal.voice.high
  } else {
    true
  }

  keeps_pin = if part.pin is some(pin) {
    pin.mode == part.written.mode and pin.tonic == (part.written.tonic + shift).floor_mod(octave)
  } else {
    true
  }

  is_in_range and keeps_pin
}

pub fn Part.key_on(self, tonic: Tonic) -> Key { Key { tonic, mode: @written.mode } }

// The smallest shift that puts the song on this tonic, in whichever octave its singer can manage.
// Returns none if there's no such octave, or if the song is pinned to another key.
pub fn Part.shift_to(self, tonic: Tonic) -> Shift? {
  claim if result is some(shift) {
    is_allowed(self, shift) and @written.shifted(shift).tonic == tonic
  } else {
    every shift: Shift {
      not (is_allowed(self, shift) and @written.shifted(shift).tonic == tonic)
    }
  }

  key = @key_on(tonic)
  if @pin is some(pin) and pin != key { return none }
  nearest = @written.step_to(key)
  vocal = @vocal else return nearest
  lowest = vocal.voice.low - vocal.melody.low
  highest = vocal.voice.high - vocal.melody.high
  shift = if nearest < lowest {
    lowest + (nearest - lowest).floor_mod(octave)
  } else if nearest > highest {
    highest - (highest - nearest).floor_mod(octave)
  } else {
    nearest
  }

  if lowest <= shift <= highest { shift } else { none }
}

// The keys that the song may be played in, from C upward.
pub fn Part.allowed_keys(self) -> List<Key> {
  var keys = List<Key>()
  for tonic in 0..octave {
    if @shift_to(tonic) is not none { keys.push(@key_on(tonic)) }
  }

  keys
}
