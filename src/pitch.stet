// The pitch of a bell, and its name, such as C5 or F#4.

// Semitones above C0, up to B9.
pub type Pitch = Int where 0 <= it < 120

const names: List<Text> = ["C", "C#", "D", "Eb", "E", "F", "F#", "G", "Ab", "A", "Bb", "B"]

table semitones_above_c(letter: u8) -> Int? {
  'c'  => 0
  'd'  => 2
  'e'  => 4
  'f'  => 5
  'g'  => 7
  'a'  => 9
  'b'  => 11
  else => none
}

// The pitch that a word names. This defines it for the claims, apart from the code that reads it.
pub spec fn named_by(word: [u8]) -> Int? {
  opaque
  if not (word.size == 2 or word.size == 3) { return none }
  letter = if 'a' <= word[0] <= 'g' { word[0] - 'a' } else { word[0] - 'A' }
  octave = word[word.size - 1] - '0'
  if not (0 <= letter < 7 and 0 <= octave <= 9) { return none }
  if word.size == 3 and word[1] != '#' and word[1] != 'b' { return none }

  // From C, each white key is two semitones above the last, except that F is one above E.
  white_keys = (letter + 5) % 7
  natural = 12 * octave + 2 * white_keys - Int(white_keys >= 3)
  semitones = if word.size == 2 {
    natural
  } else if word[1] == '#' {
    natural + 1
  } else {
    natural - 1
  }

  if 0 <= semitones < 120 { semitones } else { none }
}

// Reads a letter, an optional # or b, and an octave. Middle C is C4.
pub fn parse(word: Str) -> Pitch? {
  claim result == named_by(word)

  (letter, shift, digit) = match word.bytes {
    [letter, digit] => (letter, 0, digit)
    [letter, '#', digit] => (letter, 1, digit)
    [letter, 'b', digit] => (letter, -1, digit)
    else => return none
  }

  octave = try digit.to_digit(10)
  natural = try semitones_above_c(letter.lower_ascii())
  Pitch.of(12 * Int(octave) + natural + shift)
}

pub fn name(pitch: Pitch) -> Text {
  claim named_by(result) == pitch

  "{names[pitch % 12]}{pitch / 12}"
}

expect parse("C4") == 48 and parse("a4") == 57 and parse("bb4") == 58
expect parse("C#5") == parse("Db5") and parse("B#4") == parse("C5")
expect parse("G#5").map(bell => name(bell)) == "Ab5"
expect parse(each("", "C", "H4", "C10", "C##4", "Cb0", "B#9", "é4")) is none

test "every pitch reads back from its name" {
  for pitch in 0..120 { expect parse(name(pitch)) == pitch }
}

// Equal temperament, with A4 at 440 Hz.
pub fn hertz(pitch: Pitch) -> F64 { 440.0 * F64(2).pow(F64(pitch - 57) / 12.0) }
