// Carries out --replace and --closed.
part of plan

// Each case holds the room's name as it was given.
pub type CantReplace = unknown_room(Text) | no_chime(Text)

spec fn is_named(room: Room, names: [Text]) -> Bool {
  any name in names { name_key(name) == name_key(room.name) }
}

// The plan once these rooms' chimes are retired, so that they need new ones.
pub fn Plan.replacing(self, names: [Text]) -> Plan {
  claim succeeds == every name in names {
    any room in @rooms {
      name_key(room.name) == name_key(name) and room.in_use is not none
    }
  }

  // Only the rooms that are named lose their chimes.
  claim if succeeds {
    (result.bells, result.minimum, result.step_ms) == (@bells, @minimum, @step_ms)
      and result.comments == @comments
      and result.rooms.size == @rooms.size
      and every index, room in @rooms {
        result.rooms[index]
          == if is_named(room, names) {
            Room { ..room, in_use: none, is_replaced: true }
          } else {
            room
          }
      }
  }

  // Those chimes are all retired, in room order, and none that was retired before is forgotten.
  claim if succeeds {
    result.retired
      == @retired + @rooms.filter(room => is_named(room, names)).filter_map(room => room.in_use)
  }

  for name in names {
    room = @room_named(name) else fail CantReplace.unknown_room(name)
    if room.in_use is none { fail CantReplace.no_chime(name) }
  }

  keys = Set.of(names.map(name => name_key(name)))
  var rooms = List<Room>(), retired = @retired
  for room in @rooms {
    if keys.has(name_key(room.name)) and room.in_use is some(in_use) {
      retired.push(in_use)
      rooms.push(Room { ..room, in_use: none, is_replaced: true })
    } else {
      rooms.push(room)
    }
  }

  Plan { ..self, rooms, retired }
}

// Each name is as it was given.
pub type CantClose = unknown_room(Text) | no_chime(Text) | replaced(Text) | every_room

// The plan with just these rooms closed. Their chimes stay in use, so new ones keep clear of them.
pub fn Plan.closing(self, names: [Text]) -> Plan {
  spec all_have_chimes = every name in names {
    any room in @rooms {
      name_key(room.name) == name_key(name) and room.in_use is not none
    }
  }

  claim succeeds == (all_have_chimes and any room in @rooms { not is_named(room, names) })

  // Only the rooms that are named are closed, and nothing else changes.
  claim if succeeds {
    (result.bells, result.minimum, result.step_ms) == (@bells, @minimum, @step_ms)
      and result.comments == @comments
      and result.retired == @retired
      and result.rooms.size == @rooms.size
      and every index, room in @rooms {
        result.rooms[index] == Room { ..room, is_closed: is_named(room, names) }
      }
  }

  // A closed room needs no new chime, so it can't be left without one.
  claim if succeeds {
    every room in result.rooms { not room.is_closed or room.in_use is not none }
  }

  for name in names {
    room = @room_named(name) else fail CantClose.unknown_room(name)
    if room.in_use is none {
      fail if room.is_replaced { CantClose.replaced(name) } else { CantClose.no_chime(name) }
    }
  }

  keys = Set.of(names.map(name => name_key(name)))
  rooms = @rooms.map(room => Room { ..room, is_closed: keys.has(name_key(room.name)) })
  if rooms.all(room => room.is_closed) { fail CantClose.every_room }
  Plan { ..self, rooms }
}

fn Plan.room_named(self, name: Str) -> Room? {
  key = name_key(name)
  @rooms.first_where(room => name_key(room.name) == key)
}
