// Reads a plan's file, which README.md and NOTES.md describe.
part of plan

// What has been read so far.
type Draft {
  bells: List<Pitch>? = none,
  minimum: Minimum? = none,
  step_ms: StepMs? = none,
  rooms: List<Room> = [],
  retired: List<Chime> = [],
  name_keys: Set<Text> = Set(),
}
  claim is_numbered(@rooms)
  claim have_own_names(@rooms)
  claim if @bells is some(bells) { not bells.is_empty() }
  claim every room in @rooms { @name_keys.has(name_key(room.name)) }

pub fn parse(text: Str) -> Plan {
  spec written = text.trim_prefix("\u{feff}").lines()
  claim if succeeds { has_rooms(written, result.rooms) }
  claim if succeeds { has_retired(written, result.retired) }
  claim if succeeds { has_bells(written, result.bells) }
  claim if succeeds { has_minimum(written, result.minimum) }
  claim if succeeds {
    result.comments.map(comment => comment.text) == comments_in(written)
  }

  var draft = Draft {}, comments = List<Comment>(), waiting = List<Text>()
  spec var done = 0
  text_file.from_text(text).for_each_line(line => {
    invariant has_rooms(written[..done], draft.rooms)
    invariant has_retired(written[..done], draft.retired)
    invariant if draft.bells is some(bells) {
      has_bells(written[..done], bells)
    } else {
      lacks(written[..done], "bells")
    }

    invariant if draft.minimum is some(minimum) {
      has_minimum(written[..done], minimum) and not lacks(written[..done], "minimum difference")
    } else {
      lacks(written[..done], "minimum difference")
    }

    invariant comments.map(comment => comment.text) + waiting == comments_in(written[..done])
    invariant every comment in comments { has_line_for(comment.above, draft.rooms, draft.retired) }

    prove done < written.size
    prove line.is_read_from(written[done])
    prove written[..done + 1] == written[..done] + [written[done]]
    spec done += 1
    match line {
      :blank => {}
      :comment(remark) => waiting.push(remark)
      :statement(statement) => {
        above = draft.read_line(statement)
        comments.append(waiting.map(remark => Comment { text: remark, above }))
        waiting.clear()
      }
    }
  })

  bells = draft.bells else fail Mistake { line: none, message: "there's no \"bells:\" line" }
  if draft.rooms.is_empty() { fail Mistake { line: none, message: "there are no rooms" } }
  Plan {
    bells,
    minimum: draft.minimum else default_minimum,
    step_ms: draft.step_ms else default_step_ms,
    rooms: draft.rooms,
    retired: draft.retired,
    comments: comments + waiting.map(remark => Comment { text: remark, above: :end }),
  }
}

fn Draft.read_line(edit self, line: Str) -> Subject {
  proved require not line.starts_with("#")
  claim if succeeds and is_room_line(line) {
    @rooms.last() is some(room) and @rooms == old @rooms + [room] and describes(line, room)
  }

  claim if succeeds { has_line_for(result, @rooms, @retired) }
  claim if succeeds and not is_room_line(line) { @rooms == old @rooms }
  claim if succeeds {
    if setting_in(line, "retired") is not none {
      @retired.last() is some(tune) and @retired == old @retired + [tune] and retires(line, tune)
    } else {
      @retired == old @retired
    }
  }

  claim if succeeds {
    if setting_in(line, "bells") is some(value) {
      old @bells is none and @bells is some(bells) and lists_bells(value, bells)
    } else {
      @bells == old @bells
    }
  }

  claim if succeeds {
    if setting_in(line, "minimum difference") is some(value) {
      old @minimum is none and @minimum is some(minimum) and parsed_int(value) == minimum
    } else {
      @minimum == old @minimum
    }
  }

  // The last colon is the one that counts, so that a room's name may have one.
  (before, some(after)) = line.cut_last(':') else fail unknown_line()
  (key, value) = (unicode.trim(before), unicode.trim(after))
  match key.lower_ascii() {
    "bells" if @bells is none => {
      @bells = parse_bells(value)
      :bells
    }
    "minimum difference" if @minimum is none => {
      @minimum = parse_minimum(value)
      :minimum
    }
    "step" if @step_ms is none => {
      @step_ms = parse_step(value)
      :step
    }
    "bells" | "minimum difference" | "step" => fail BadLine { message: "\"{key}\" is given twice" }
    "retired" => {
      tune = parse_chime(value, after: "colon")
      @retired.push(tune)
      :retired(tune)
    }
    else => {
      (word, name) = key.cut(' ')
      if word.lower_ascii() != "room" { fail unknown_line() }
      @add_room(unicode.trim(name else fail no_name()), value)
      :room(@rooms.size)
    }
  }
}

fn unknown_line() -> BadLine {
  BadLine {
    message: `expected "room NAME:", "bells:", "minimum difference:", "step:" or "retired:"`,
  }
}

fn no_name() -> BadLine { BadLine { message: "a room needs a name" } }

fn not_a_pitch(word: Str) -> BadLine {
  BadLine { message: "\"{word}\" isn't a pitch, such as C5, F#4 or Bb5" }
}

// Returns each pitch once, from low to high.
fn parse_bells(value: Str) -> List<Pitch> {
  claim if succeeds { lists_bells(value, result) and not result.is_empty() }

  var bells = List<Pitch>()
  words = value.words().list()
  for done, word in words {
    invariant every bell: Pitch {
      bells.has(bell) == any earlier in words[..done] { pitch.named_by(earlier) == bell }
    }

    bells.push_unique(pitch.parse(word) else fail not_a_pitch(word))
  }

  if bells.is_empty() { fail BadLine { message: "list at least one bell" } }
  bells.sorted()
}

fn parse_minimum(value: Str) -> Minimum {
  if value.to_int() is some(number) and Minimum.of(number) is some(minimum) { return minimum }
  fail BadLine { message: "the minimum difference has to be a whole number, 1 or more" }
}

fn parse_step(value: Str) -> StepMs {
  digits = value.trim_suffix("ms").trim()
  if digits.to_int() is some(number) and StepMs.of(number) is some(step) { return step }
  fail BadLine { message: "the step has to be from 20 ms to 2000 ms" }
}

fn Draft.add_room(edit self, name: Str, value: Str) {
  claim if succeeds {
    @rooms.size == old @rooms.size + 1
      and (old @rooms).is_prefix_of(@rooms)
      and @rooms.last() is some(room)
      and room.name == name
      and room.number == @rooms.size
      and states_call(value, room)
  }

  if name.chars.any(c => c.is_unsafe_to_print()) {
    fail BadLine { message: "a room's name can't have a control character" }
  }

  // Such a name has swallowed what was meant as the room's urgency, and perhaps its chime.
  if name.split(':').list()[1..].any(part => starts_with_urgency(part)) {
    fail BadLine { message: "there's a colon after the urgency: start a new line for what follows" }
  }

  key = name_key(name)
  if key.is_empty() { fail no_name() }
  if not @name_keys.add(key) {
    fail BadLine { message: "there's already a room named \"{name}\"" }
  }

  (word, notation) = value.cut(',')
  urgency = Urgency.from_name(word.trim().lower_ascii())
    else fail BadLine { message: "expected urgent, normal or calm, with a comma before any chime" }

  var in_use: Chime? = none
  if notation is some(written) { in_use = parse_chime(written, after: "comma") }
  @rooms.push(Room { number: @rooms.size + 1, name, urgency, in_use })
}

const letters = ascii_set_where(c => c is 'a'..='z')

fn starts_with_urgency(text: Str) -> Bool {
  words = unicode.trim(text).lower_ascii()
  Urgency.from_name(words[..words.bytes.skip(0, letters)]) is not none
}

// `after` is the name of the mark that comes before the chime on its line.
fn parse_chime(notation: Str, after: Str) -> Chime {
  chime.parse(notation) catch e {
    fail match e {
      :not_a_pitch(word) => not_a_pitch(word)
      :no_notes => BadLine { message: "expected a chime after the {after}, such as E5 - C5" }
      :starts_with_wait => BadLine { message: "a chime has to begin with a note" }
    }
  }
}
