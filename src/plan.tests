import ./inns
import ./samples { Tune }

test "a whole plan is read" {
  text = """
    # The Heron
    Bells: G5 C5 C#5 Db5

    minimum difference: 3
    step: 200 ms
    room Kitchen: Urgent
      Room #4: the attic : calm, E5 - C4
    """
  attic = chime.parse("E5 - C4")
  expect parse(text) == Plan {
    bells: [60, 61, 67],
    minimum: 3,
    step_ms: 200,
    rooms: [
      Room { number: 1, name: "Kitchen", urgency: :urgent, in_use: none },
      Room { number: 2, name: "#4: the attic", urgency: :calm, in_use: attic },
    ],
    retired: [],
    comments: [Comment { text: "# The Heron", above: :bells }],
  }
}

test "a file from Windows is read, and the settings have defaults" {
  plan = parse("\u{feff}bells: C5\r\nroom 1: normal\r\n")
  expect plan.minimum == 4 and plan.step_ms == 180 and plan.rooms[0].name == "1"
}

table BadInput | line: Str                 | says: Str {
  no_colon     | "room Bar"                | "expected \"room NAME:\""
  no_name      | "room : calm"             | "a room needs a name"
  unknown_key  | "bell tower: calm"        | "expected \"room NAME:\""
  same_name    | "room CAFÉ: calm"         | "already a room named \"CAFÉ\""
  escape       | "room a\u{1b}b: calm"     | "control character"
  bad_urgency  | "room Bar: soon"          | "expected urgent, normal or calm"
  no_comma     | "room Bar: calm C5 D5"    | "with a comma"
  empty_chime  | "room Bar: calm,"         | "expected a chime"
  leading_wait | "room Bar: calm, - C5"    | "begin with a note"
  bad_note     | "room Bar: calm, C5 H5"   | "\"H5\" isn't a pitch"
  none_retired | "retired:"                | "expected a chime after the colon"
  retired_wait | "retired: - C5"           | "begin with a note"
  retired_note | "retired: C5 H5"          | "\"H5\" isn't a pitch"
  bad_bell     | "bells: C5, D5"           | "\"C5,\" isn't a pitch"
  no_bells     | "bells:"                  | "at least one bell"
  zero_minimum | "minimum difference: 0"   | "1 or more"
  word_minimum | "minimum difference: big" | "1 or more"
  short_step   | "step: 19 ms"             | "from 20 ms"
  long_step    | "step: 2001"              | "to 2000 ms"
}

test "a mistake is reported with its line" {
  bad = each(BadInput.all)
  _ = parse("room Café: calm\n\n{bad.line}") catch e {
    expect e.line == 3 and e.message.contains(bad.says)
    return
  }

  expect false
}

test "a room that would be lost in another line is refused" {
  line = each(
    "room Door: normal, E5 - C5  # was: urgent",
    "room Door: normal, E5 - C5 room Bar: urgent",
    "room Door: normal room Bar: urgent",
    "room Door: normal, E5 - C5 retired: G5",
    "retired: G5 room Bar: urgent",
    "# Downstairs\rroom Door: normal, E5 - C5",
  )

  expect parse("bells: C5\n{line}\nroom Snug: calm") fails Mistake { line: some(2), .. }
}

table Extra | text: Str {
  remark    | " # was"
  room      | " room Bar"
  colon     | ":"
  urgency   | ": Urgent"
  chime     | ", G5"
  note      | " G5"
  space     | "\u{a0}"
}

test "nothing that follows a room on its line takes its name, urgency or chime away" (
  urgency: Urgency,
  tune: Tune?,
  extras: List<Extra>,
) {
  line = inns.line_for(Room { ..inns.room_for("Door", urgency), in_use: tune?.chime() })
  plan = parse("bells: C5\n{line}{extras.map(extra => extra.text).join("")}") catch _ {
    expect not extras.is_empty()
    return
  }

  door = plan.rooms[0]
  expect door.name == "Door" and door.urgency == urgency
  if tune is some(given) {
    expect door.in_use is some(in_use) and given.chime().is_beginning_of(in_use)
  }
}

// These are all the ways that Unicode has to end a line.
test "no room is dropped, however the line above it ends" {
  above = each("", "# Downstairs", "step: 100", "room Bar: calm", "room Bar: calm, G5")
  ending = each("\n", "\r\n", "\r", "\u{b}", "\u{c}", "\u{85}", "\u{2028}", "\u{2029}")
  plan = parse("bells: C5\nroom Snug: calm\n{above}{ending}room Door: calm") catch _ {
    expect not ending.ends_with("\n")
    return
  }

  expect plan.rooms.last()?.name == "Door"
}

test "a name may have a colon, or an urgency" {
  name = each("Spa: calmer pool", "Calm: the spa", "Urgent", "East: room 2, calm")
  expect parse("bells: C5\nroom {name}: normal").rooms[0].name == name
}

table Space       | text: Str {
  plain           | " "
  no_break        | "\u{a0}"
  figure          | "\u{2007}"
  thin            | "\u{2009}"
  narrow_no_break | "\u{202f}"
  ideographic     | "\u{3000}"
}

table Invisible    | text: Str {
  soft_hyphen      | "\u{ad}"
  zero_width_space | "\u{200b}"
  non_joiner       | "\u{200c}"
  joiner           | "\u{200d}"
  word_joiner      | "\u{2060}"
  byte_order_mark  | "\u{feff}"
}

// What a reader sees. There are only a few, so that two rooms often have the same one.
table Reading | text: Str {
  nothing     | ""
  two_words   | "a é"
  one_word    | "aé"
  no_accent   | "a e"
}

// How a character was typed, and what slipped in after it.
data Typing {
  is_upper: Bool,
  is_split: Bool,
  space: Space,
  more_spaces: List<Space>,
  invisible: Invisible?,
}

fn typed(reading: Reading, typings: [Typing; 5], is_padded: Bool) -> Text {
  var name = ""
  padding = if is_padded { " " } else { "" }
  for index, c in "{padding}{reading.text}{padding}".char_list() {
    typing = typings[index]
    var keys = "{c}"
    if c == ' ' {
      keys = typing.space.text + typing.more_spaces.map(space => space.text).join("")
    }

    if typing.is_upper { keys = unicode.upper(keys) }
    if typing.is_split { keys = unicode.nfd(keys) }
    for key in keys.chars { name += "{key}{typing.invisible?.text else ""}" }
  }

  name
}

test "a room is refused just if its name reads as nothing, or as an earlier one" (
  rooms: List<(Reading, [Typing; 5], Bool)>,
) {
  var text = "bells: C5", readings = List<Reading>(), names = List<Text>()
  for (reading, typings, is_padded) in rooms {
    name = typed(reading, typings, is_padded)
    longer = "{text}\nroom {name}: calm"
    var refusal: Mistake? = none
    if reading is :nothing {
      refusal = Mistake { line: names.size + 2, message: "a room needs a name" }
    } else if readings.has(reading) {
      message = "there's already a room named \"{unicode.trim(name)}\""
      refusal = Mistake { line: names.size + 2, message }
    }

    plan = parse(longer) catch e {
      expect e == refusal
      continue
    }

    text = longer
    readings.push(reading)
    names.push(unicode.trim(name))
    expect refusal is none and plan.rooms.map(room => room.name) == names
  }
}

test "a setting can't be given twice" {
  line = each("bells: C5", "step: 100", "minimum difference: 2")
  expect parse("{line}\n{line}") fails Mistake { line: some(2), .. }
}

test "a plan needs bells and rooms" {
  expect parse(each("", "bells: C5", "room A: calm")) fails Mistake { line: none, .. }
}

test "a damaged plan is refused, or else reads back as it's written" (
  position: u16,
  new_byte: u8?,
) {
  var input = copy "bells: C5 F#5\nstep: 90 ms\nminimum difference: 2\nroom É: calm, C5 - D5".bytes
  index = Int(position) % input.size
  if new_byte is some(byte) { input[index] = byte } else { input.truncate(index) }
  plan = parse(input.utf8_lossy()) catch _ { return }
  expect parse(plan.written()) == plan
}

test "a plan reads back with any name and chime" (name: Text, urgency: Urgency, in_use: Chime?) {
  var plan = parse("bells: C5\nstep: 90\nroom {name}: {urgency.name}") catch _ { return }
  plan.rooms[0].in_use = in_use
  expect parse(plan.written()) == plan
}

test "retired chimes may be anywhere, and are written after the rooms, each tune once" {
  text = """
    retired: G#5 - C5 -
    bells: C5
    room retired: calm, E5
     Retired : E5
    room Snug: calm
    retired: Ab5 - C5
    retired: A5 - C#5
    """
  expect parse(text).written() == """
    bells: C5
    minimum difference: 4
    step: 180 ms

    room retired: calm, E5
    room Snug: calm
    retired: Ab5 - C5
    retired: E5
    retired: A5 - C#5

    """
}

test "a plan reads back with any retired chimes" (retired: List<Chime>) {
  var plan = parse("bells: C5\nroom Snug: calm"), once = List<Chime>()
  plan.retired = retired + retired
  for tune in retired { once.push_unique(tune) }
  expect parse(plan.written()) == Plan { ..plan, retired: once }
}

test "chimes are retired after the plan's own, in room order" {
  plan = parse("""
    bells: C5
    room A: calm, A5
    room B: calm, B5
    room C: calm, C5
    room D: calm, D5
    retired: D5
    """)
  expect plan.replacing([]) == plan
  expect plan.replacing(["d", "C", "a", "c"]).written().cut_text("\n\n").1 == """
    room A: calm
    room B: calm, B5
    room C: calm
    room D: calm
    retired: D5
    retired: A5
    retired: C5

    """
}

const three_rooms = "bells: C5\nroom Rose room: calm, A5\nroom Snug: calm, B5\nroom Attic: calm"

test "only the named rooms are closed, and that isn't written" {
  plan = parse(three_rooms)
  closed = plan.closing(["rose  ROOM", "Ro\u{ad}se\u{a0}room"])
  expect closed.rooms.map(room => room.is_closed) == [true, false, false]
  expect closed.written() == plan.written() and plan.closing([]) == plan
}

test "only a room that has a chime in use can be closed" {
  plan = parse(three_rooms).replacing(["Snug"])
  expect plan.closing(["Rose room", "Sung"]) fails Refusal.unknown_room(:close, "Sung")
  expect plan.closing([""]) fails Refusal.unknown_room(:close, "")
  expect plan.closing(["attic"]) fails Refusal.no_chime(:close, "attic")
  expect plan.closing(["SNUG"]) fails Refusal.closed_and_replaced("SNUG")
}

test "some room has to stay open, though it needn't have a chime" {
  plan = parse("bells: C5\nroom A: calm, A5\nroom B: calm, B5")
  expect plan.closing(["b", "a"]) fails Refusal.every_room_closed
  expect not plan.closing(["a", "A"]).rooms[1].is_closed
  expect not parse(three_rooms).closing(["Snug", "Rose room"]).rooms[2].is_closed
}
