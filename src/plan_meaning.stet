// What a plan's lines mean. This is for the claims, and is apart from the code that reads them.
part of plan

// There's a room for each room's line, in the same order, and it's as that line says.
spec fn has_rooms(lines: [Str], rooms: [Room]) -> Bool {
  room_lines = lines.filter(line => is_room_line(unicode.trim(line)))
  rooms.size == room_lines.size
    and every i, room in rooms { describes(unicode.trim(room_lines[i]), room) }
}

// There's a retired chime for each line that gives one, in the same order.
spec fn has_retired(lines: [Str], retired: [Chime]) -> Bool {
  retired_lines = lines.filter(line => setting_in(unicode.trim(line), "retired") is not none)
  retired.size == retired_lines.size
    and every i, tune in retired { retires(unicode.trim(retired_lines[i]), tune) }
}

spec fn comments_in(lines: [Str]) -> [Str] {
  lines.map(line => unicode.trim(line)).filter(line => line.starts_with("#"))
}

spec fn retires(line: Str, tune: Chime) -> Bool {
  opaque
  setting_in(line, "retired") is some(value) and tune.is_written_as(value)
}

spec fn has_bells(lines: [Str], bells: [Pitch]) -> Bool {
  not lacks(lines, "bells") and every line in lines {
    if setting_in(unicode.trim(line), "bells") is some(value) { lists_bells(value, bells) }
  }
}

spec fn has_minimum(lines: [Str], minimum: Int) -> Bool {
  if lacks(lines, "minimum difference") { return minimum == 4 }
  every line in lines {
    if setting_in(unicode.trim(line), "minimum difference") is some(value) {
      parsed_int(value) == minimum
    }
  }
}

spec fn lacks(lines: [Str], name: Str) -> Bool {
  every line in lines { setting_in(unicode.trim(line), name) is none }
}

spec fn key_and_value(line: Str) -> (Str, Str)? {
  (before, some(after)) = line.cut_last(':') else return none
  if line.starts_with("#") { none } else { (unicode.trim(before), unicode.trim(after)) }
}

spec fn setting_in(line: Str, name: Str) -> Str? {
  opaque
  (key, value) = try key_and_value(line)
  if key.lower_ascii() == name { value } else { none }
}

spec fn lists_bells(value: Str, bells: [Pitch]) -> Bool {
  opaque
  words = value.word_list()
  every bell: Pitch {
    bells.has(bell) == any word in words { pitch.named_by(word) == bell }
  }
}

spec fn is_room_line(line: Str) -> Bool {
  opaque
  key_and_value(line) is some((key, _)) and key.cut(' ').0.lower_ascii() == "room"
}

spec fn describes(line: Str, room: Room) -> Bool {
  opaque
  (key, value) = key_and_value(line) else return false
  name = key.cut(' ').1 else return false
  room.name == unicode.trim(name) and states_call(value, room)
}

// What follows the colon is the room's urgency, and then any chime that it has in use.
spec fn states_call(value: Str, room: Room) -> Bool {
  (urgency, notation) = value.cut(',')
  urgency.trim().lower_ascii() == room.urgency.name
    and if notation is some(written) {
      room.in_use is some(in_use) and in_use.is_written_as(written)
    } else {
      room.in_use is none
    }
}
