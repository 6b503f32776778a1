// Chimes for generated tests. There are only a few bells, so that chimes often share notes.
import ./chime { Chime }
import ./plan { Room }

pub table Bell | word: Str {
  low          | "C5"
  middle       | "E5"
  high         | "A5"
}

pub table Wait | dashes: Str {
  short        | ""
  medium       | " -"
  long         | " - -"
  longest      | " - - -"
}

pub type Continuation = List<(Wait, Bell)> where it.size <= 5
pub data Tune { first: Bell, rest: Continuation }

pub fn Tune.notation(self) -> Text {
  "{@first.word}" + @rest.map(((wait, bell)) => "{wait.dashes} {bell.word}").join("")
}

pub fn Tune.chime(self) -> Chime {
  chime.parse(@notation()) catch _ { panic("a tune is a chime") }
}

pub type FewTunes = List<Tune> where it.size <= 4

// Rooms that have these tunes in use, leaving out any tune for which the plan would be refused.
pub fn rooms_using(tunes: FewTunes) -> List<Room> {
  var rooms = List<Room>(), kept = List<Chime>()
  for tune in tunes {
    in_use = tune.chime()
    if kept.any(other => other.is_beginning_of(in_use) or in_use.is_beginning_of(other)) {
      continue
    }

    kept.push(in_use)
    rooms.push(Room { number: kept.size, name: "R{kept.size}", urgency: :normal, in_use })
  }

  rooms
}

// For each of a few rooms, whether it's closed.
pub type Closings = [Bool; 4]

pub fn with_closings(rooms: [Room], closings: Closings) -> List<Room> {
  rooms.map(room => Room { ..room, is_closed: closings[room.number - 1] })
}
