// Carries out --replace and --closed. Each takes the names of rooms that have a chime in use.
part of plan

pub type Change = replace | close

// Why a change can't be made. Each name is as it was given.
pub type Refusal =
  | unknown_room(Change, Text)
  | no_chime(Change, Text)
  | closed_and_replaced(Text)
  | every_room_closed

spec fn is_named(room: Room, names: [Text]) -> Bool {
  any name in names { name_key(name) == name_key(room.name) }
}

// Each name is that of a room with a chime in use.
spec fn Plan.has_chimes_for(self, names: [Text]) -> Bool {
  every name in names {
    any room in @rooms {
      name_key(room.name) == name_key(name) and room.in_use is not none
    }
  }
}

// The settings, the comments and the number of rooms are the same.
spec fn Plan.keeps_outline_of(self, before: Plan) -> Bool {
  (@bells, @minimum, @step_ms) == (before.bells, before.minimum, before.step_ms)
    and @comments == before.comments
    and @rooms.size == before.rooms.size
}

// The plan once these rooms' chimes are retired, so that they need new ones.
pub fn Plan.replacing(self, names: [Text]) -> Plan {
  claim succeeds == @has_chimes_for(names)

  // Only the rooms that are named lose their chimes.
  claim if succeeds {
    result.keeps_outline_of(self) and every index, room in @rooms {
      result.rooms[index]
        == if is_named(room, names) {
          Room { ..room, in_use: none, is_replaced: true }
        } else {
          room
        }
    }
  }

  // Those chimes are all retired, in room order, and none that was retired before is forgotten.
  claim if succeeds {
    result.retired
      == @retired + @rooms.filter(room => is_named(room, names)).filter_map(room => room.in_use)
  }

  keys = @keys_to(:replace, names)
  var rooms = List<Room>(), retired = @retired
  for room in @rooms {
    if keys.has(name_key(room.name)) and room.in_use is some(in_use) {
      retired.push(in_use)
      rooms.push(Room { ..room, in_use: none, is_replaced: true })
    } else {
      rooms.push(room)
    }
  }

  Plan { ..self, rooms, retired }
}

// The plan with just these rooms closed. Their chimes stay in use, so new ones keep clear of them.
pub fn Plan.closing(self, names: [Text]) -> Plan {
  claim succeeds == (@has_chimes_for(names) and any room in @rooms { not is_named(room, names) })

  // Only the rooms that are named are closed, and nothing else changes.
  claim if succeeds {
    result.keeps_outline_of(self) and result.retired == @retired and every index, room in @rooms {
      result.rooms[index] == Room { ..room, is_closed: is_named(room, names) }
    }
  }

  // A closed room needs no new chime, so it can't be left without one.
  claim if succeeds {
    every room in result.rooms { not room.is_closed or room.in_use is not none }
  }

  keys = @keys_to(:close, names)
  rooms = @rooms.map(room => Room { ..room, is_closed: keys.has(name_key(room.name)) })
  if rooms.all(room => room.is_closed) { fail Refusal.every_room_closed }
  Plan { ..self, rooms }
}

// The keys of the rooms to change. It fails at the first that's unknown or has no chime in use.
fn Plan.keys_to(self, change: Change, names: [Text]) -> Set<Text> {
  for name in names {
    key = name_key(name)
    room = @rooms.first_where(listed => name_key(listed.name) == key)
      else fail Refusal.unknown_room(change, name)
    if room.in_use is not none { continue }
    if change is :close and room.is_replaced { fail Refusal.closed_and_replaced(name) }
    fail Refusal.no_chime(change, name)
  }

  Set.of(names.map(name => name_key(name)))
}
