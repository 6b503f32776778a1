// The pitch of a bell, and its name, such as C5 or F#4.

// Semitones above C0, up to B9.
pub type Pitch = Int where 0 <= it < 120

const names: List<Text> = ["C", "C#", "D", "Eb", "E", "F", "F#", "G", "Ab", "A", "Bb", "B"]

table semitones_above_c(letter: u8) -> Int? {
  'c'  => 0
  'd'  => 2
  'e'  => 4
  'f'  => 5
  'g'  => 7
  'a'  => 9
  'b'  => 11
  else => none
}

// Reads a letter, an optional # or b, and an octave. Middle C is C4.
pub fn parse(word: Str) -> Pitch? {
  (letter, shift, digit) = match word.bytes {
    [letter, digit] => (letter, 0, digit)
    [letter, '#', digit] => (letter, 1, digit)
    [letter, 'b', digit] => (letter, -1, digit)
    else => return none
  }

  octave = try digit.to_digit(10)
  natural = try semitones_above_c(letter.lower_ascii())
  Pitch.of(12 * Int(octave) + natural + shift)
}

pub fn name(pitch: Pitch) -> Text { "{names[pitch % 12]}{pitch / 12}" }

expect parse("C4") == 48 and parse("a4") == 57 and parse("bb4") == 58
expect parse("C#5") == parse("Db5") and parse("B#4") == parse("C5")
expect parse(each("", "C", "H4", "C10", "C##4", "Cb0", "B#9", "é4")) is none

test "every pitch reads back from its name" {
  for pitch in 0..120 { expect parse(name(pitch)) == pitch }
}

// Equal temperament, with A4 at 440 Hz.
pub fn hertz(pitch: Pitch) -> F64 { 440.0 * F64(2).pow(F64(pitch - 57) / 12.0) }
