// Builds the inns that tests use, as in `Inn([calm("Hall", "C5 G5"), urgent("Loft")]).plan()`.
// A test writes a plan's text itself only if it's about that text, or is a user's whole example.
import ./board { Board, Entry }
import ./chime { Chime }
import ./plan { Minimum, Plan, Room, StepMs, Urgency }
import ./samples { FewTunes, Tune }

// `in_use` is the chime's notation. An Inn gives the room its real number.
pub fn room_for(name: Str, urgency: Urgency, in_use: Str? = none) -> Room {
  Room { number: 1, name, urgency, in_use: in_use.map(notation => chime_of(notation)) }
}

pub fn urgent(name: Str, in_use: Str? = none) -> Room { room_for(name, :urgent, in_use) }
pub fn normal(name: Str, in_use: Str? = none) -> Room { room_for(name, :normal, in_use) }
pub fn calm(name: Str, in_use: Str? = none) -> Room { room_for(name, :calm, in_use) }

pub fn closed(room: Room) -> Room { Room { ..room, is_closed: true } }

// Rooms with names such as "urgent 1", that have no chimes yet.
pub fn several(count: Size, urgency: Urgency) -> List<Room> {
  List.filled_by(count, index => room_for("{urgency.name} {index + 1}", urgency))
}

// Normal rooms named R1, R2 and so on, that have these chimes in use.
pub fn using(notations: [Str]) -> List<Room> {
  List.filled_by(notations.size, index => normal("R{index + 1}", notations[index]))
}

fn chime_of(notation: Str) -> Chime {
  chime.parse(notation) catch _ { panic("{notation} isn't a chime") }
}

pub data Inn {
  rooms: List<Room>,
  bells: Text,
  minimum: Minimum,
  step_ms: StepMs,
  retired: List<Chime>,
}

pub fn Inn.new(
  rooms: [Room],
  bells: Str = "C5",
  minimum: Minimum = 4,
  step_ms: StepMs = 180,
  retired: [Str] = [],
) -> Inn {
  Inn {
    rooms: List.filled_by(rooms.size, index => Room { ..rooms[index], number: index + 1 }),
    bells,
    minimum,
    step_ms,
    retired: retired.map(notation => chime_of(notation)),
  }
}

pub fn line_for(room: Room) -> Text {
  call = if room.in_use is some(in_use) { ", {in_use.notation()}" } else { "" }
  "room {room.name}: {room.urgency.name}{call}"
}

// The plan's file, as an innkeeper might type it. This is apart from the program's own writer.
pub fn Inn.text(self) -> Text {
  var text = "bells: {@bells}\nminimum difference: {@minimum}\nstep: {@step_ms}\n"
  for room in @rooms { text += "{line_for(room)}\n" }
  for tune in @retired { text += "retired: {tune.notation()}\n" }
  text
}

// The plan that a run would compose for, so it fails if that run would be refused before then.
pub fn Inn.plan(self, replaced: [Text] = []) -> Plan {
  names_to_close = @rooms.filter(room => room.is_closed).map(room => room.name)
  plan.parse(@text()).replacing(replaced).closing(names_to_close)
}

// The chimes in use. Unlike a plan, this may have no rooms, or no open ones.
pub fn Inn.board(self) -> Board { Board(@rooms, @minimum, @retired) }

// The same without a board, so the chimes may clash.
pub fn Inn.entries(self) -> List<Entry> {
  @rooms.filter_map(room => room.in_use.map(in_use => Entry { room, chime: in_use }))
}

// The rest is for generated tests.

pub type SmallMinimum = Int where 1 <= it <= 9

// Each room's urgency, and any chime that it has in use. The chimes may clash.
pub type AnyRooms = List<(Urgency, Tune?)> where 1 <= it.size <= 7

// Each room's name is its index.
pub fn rooms_from(drawn: AnyRooms) -> List<Room> {
  List.filled_by(drawn.size, index => {
    (urgency, tune) = drawn[index]
    Room { ..room_for("{index}", urgency), in_use: tune?.chime() }
  })
}

// For each of a few rooms, whether it's closed.
pub type Closings = [Bool; 4]

// Rooms that have these tunes in use, leaving out any tune that would clash with an earlier one.
pub fn without_clashes(tunes: FewTunes, closings: Closings = [false; 4]) -> List<Room> {
  var rooms = List<Room>(), kept = List<Chime>()
  for tune in tunes {
    next = tune.chime()
    if kept.any(other => other.is_beginning_of(next) or next.is_beginning_of(other)) { continue }
    kept.push(next)
    room = normal("R{kept.size}", tune.notation())
    rooms.push(if closings[rooms.size] { closed(room) } else { room })
  }

  rooms
}
