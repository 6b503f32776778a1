// Chimes for generated tests. There are only a few bells, so that chimes often share notes.
import ./chime { Chime }

pub table Bell | word: Str {
  low          | "C5"
  middle       | "E5"
  high         | "A5"
}

pub table Wait | dashes: Str {
  short        | ""
  medium       | " -"
  long         | " - -"
  longest      | " - - -"
}

pub type Continuation = List<(Wait, Bell)> where it.size <= 5
pub data Tune { first: Bell, rest: Continuation }

pub fn Tune.notation(self) -> Text {
  "{@first.word}" + @rest.map(((wait, bell)) => "{wait.dashes} {bell.word}").join("")
}

pub fn Tune.chime(self) -> Chime {
  chime.parse(@notation()) catch _ { panic("a tune is a chime") }
}

pub type FewTunes = List<Tune> where it.size <= 4
