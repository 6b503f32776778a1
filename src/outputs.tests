import random
import ./answers
import ./difference
import ./samples { Closings, FewTunes, Tune }

fn name_for(room: Str) -> Text {
  wav_name(Room { number: 7, name: room, urgency: :calm, in_use: none })
}

test "any room's name makes a safe file name" {
  expect name_for("Front door") == "07-front-door.wav"
  expect name_for("../Café #2/..") == "07-café-2.wav"
  expect name_for("???") == "07.wav"
  expect name_for("桜".repeat(500)) == "07-{"桜".repeat(26)}.wav"
}

type Rooms = List<(plan.Urgency, Tune?)> where 1 <= it.size <= 6
type SmallMinimum = Int where 1 <= it <= 9

test "the saved plan reads back with each room's own chime" (
  rooms: Rooms,
  minimum: SmallMinimum,
  step_ms: plan.StepMs,
) {
  var text = "bells: C5 F#5 Bb5\nminimum difference: {minimum}\nstep: {step_ms}\n"
  for index, (urgency, tune) in rooms {
    text += "room #{index}: east, up: {urgency.name}"
    text += "{tune.map(given => ", " + given.notation()) else ""}\n"
  }

  inn = plan.parse(text)
  composition = compose.compose(inn, 1, 2) catch _ { return }
  saved = files(inn, composition, 1).first_where(file => file.name == "plan.txt")
  some(File { content: :text(written), .. }) = saved else panic("the plan is saved as text")
  next = plan.parse(written)
  expect (next.bells, next.minimum, next.step_ms) == (inn.bells, minimum, step_ms)
  expect next.rooms == inn.rooms.map(room => {
    entry = composition.board.entries.first_where(given => given.room.name == room.name)
    Room { ..room, in_use: entry?.chime }
  })
}

// For each run, whether to replace each room's chime if it has one.
type Runs = List<[Bool; 3]> where it.size <= 6

test "no retired chime comes back, however often the plan is saved and reused" (
  runs: Runs,
  minimum: SmallMinimum,
  seed: u8,
) {
  var text = "bells: C5 E5 A5\nminimum difference: {minimum}\n"
  text += "room A: urgent\nroom B: urgent\nroom C: calm, C5 - E5\n"
  var remembered = List<Chime>()
  for wanted in runs {
    before = plan.parse(text)
    named = before.rooms.filter(room => wanted[room.number - 1] and room.in_use is not none)
    remembered.append(named.filter_map(room => room.in_use))
    inn = before.replacing(named.map(room => room.name))
    text = next_plan(inn, compose.compose(inn, seed, 2)).written()
    for index, room in plan.parse(text).rooms {
      was = before.rooms[index]
      if was.in_use is not none and not named.has(was) {
        expect room == was
        continue
      }

      tune = room.in_use else continue
      for retired in remembered {
        expect difference.between(tune, retired) >= minimum
        expect not tune.notation().starts_with(retired.notation())
        expect not retired.notation().starts_with(tune.notation())
      }
    }
  }
}

fn saved_for(inn: Plan, seed: Int) -> List<File> { files(inn, compose.compose(inn, seed, 2), seed) }

fn content_of(saved: [File], name: Str) -> Content {
  saved.first_where(file => file.name == name)?.content else panic("{name} isn't saved")
}

test "closing rooms drops their sounds, and changes no other room's or the saved plan" (
  tunes: FewTunes,
  closings: Closings,
  minimum: SmallMinimum,
  seed: u8,
) {
  kept = samples.with_closings(samples.rooms_using(tunes), closings)
  var text = "bells: C5 E5 A5\nminimum difference: {minimum}\nroom First: calm\n"
  for room in kept {
    text += "room {room.name}: normal, {room.in_use?.notation() else ""}\n"
  }

  inn = plan.parse("{text}room Last: urgent")
  names = kept.filter(room => room.is_closed).map(room => room.name)
  (summer, winter) = (saved_for(inn, seed), saved_for(inn.closing(names), seed))
  expect content_of(winter, "plan.txt") == content_of(summer, "plan.txt")
  expect winter.filter(file => file.name.starts_with("rooms/")) == summer.filter(file => {
    file.name.starts_with("rooms/")
      and not names.any(name => file.name.ends_with("-{name.lower_ascii()}.wav"))
  })
}

test "a closed room has no card, and doesn't set the chart's scales" {
  open = "room Hall: calm, C5 G5\nroom Loft: urgent, G5 - G5"
  inn = plan.parse("bells: C5\nroom Barn: calm, C2 - - - - - - - C8\n{open}").closing(["Barn"])
  expect content_of(saved_for(inn, 1), "chart.svg")
    == content_of(saved_for(plan.parse("bells: C5\n{open}"), 1), "chart.svg")
}

// One thing that may differ between two runs for the same inn.
type Change = nothing | seed(u8) | step | closed | name | chime(Tune) | urgency | new_bells

// The files for rooms that have these tunes, or none if the plan is refused.
fn saved_after(change: Change, first: Tune, others: FewTunes) -> (Plan, List<File>)? {
  step_ms = if change is :step { 21 } else { 20 }
  var text = "bells: {if change is :new_bells { "D5" } else { "C5" }}\nstep: {step_ms}\n"
  text += "room {if change is :name { "Porch" } else { "Door" }}: "
  text += "{if change is :urgency { "urgent" } else { "calm" }}, "
  text += "{if change is :chime(tune) { tune.notation() } else { first.notation() }}\n"
  for room in samples.rooms_using(others) {
    text += "room {room.name}: calm, {room.in_use?.notation() else ""}\n"
  }

  names: List<Text> = if change is :closed { ["Door"] } else { [] }
  inn = plan.parse(text).closing(names) catch _ { return none }
  saved = saved_for(inn, if change is :seed(seed) { seed } else { 1 }) catch _ { return none }
  (inn, saved)
}

fn text_of(saved: [File], name: Str) -> Text {
  :text(text) = content_of(saved, name) else panic("{name} isn't text")
  text
}

// What a listener hears in each question, and the answers that they should give.
fn quiz_in(saved: [File], step_ms: Int) -> (List<List<u8>>, List<Text>) {
  sounds = saved.filter(file => file.name.starts_with("quiz/question-"))
  lines =
    text_of(saved, "answer-key.txt").lines().filter(line => line.cut('.').0.to_int() is not none)
  (sounds.map(file => file.content.bytes(step_ms)), lines.map(line => "{line}"))
}

test "a sheet is marked against a key just if their quizzes have the same sounds and answers" (
  first: Tune,
  others: FewTunes,
  change: Change,
) {
  set_time_limit(120s)
  (sat_inn, sat) = saved_after(:nothing, first, others) else return
  (inn, saved) = saved_after(change, first, others) else return
  sheet = "listener: Ann\n" + text_of(sat, "answer-key.txt").trim_prefix(quiz.key_heading)
  key = answers.read_key(text_of(saved, "answer-key.txt"), inn.rooms)
  is_same_quiz = quiz_in(sat, sat_inn.step_ms) == quiz_in(saved, inn.step_ms)
  var pile = answers.Pile()
  pile.add_file(sheet, key) catch e {
    expect not is_same_quiz and e.line == 2
    return
  }

  expect is_same_quiz
}

// A line of a plan as it's typed, and how it begins once it's saved.
table Line     | typed: Str                 | saved: Str {
  bells        | "Bells : E5 C5"            | "bells:"
  minimum      | "minimum difference: 1"    | "minimum difference:"
  step         | "step: 90"                 | "step:"
  kept_room    | "room Door: calm, A5 - G5" | "room Door:"
  new_room     | "room #2: calm"            | "room #2:"
  closed_room  | "room Barn: calm, B5"      | "room Barn:"
  retired      | "retired: G#5"             | "retired: Ab5\n"
  same_retired | "retired: Ab5 -"           | "retired: Ab5\n"
  door_retired | "retired: A5 - G5"         | "retired: A5 - G5\n"
}

table Remark | text: Str {
  bare       | "#"
  spaced     | "#  Café \t ## 2"
  room       | "# room Cellar: calm, C5 - G5"
  setting    | "#step: 100"
}

// The comments that are directly above the line that begins this way.
fn comments_above(start: Str, saved: Str) -> List<Text> {
  (before, some(_)) = "\n{saved}".cut_text("\n{start}") else return []
  lines = before.split('\n').list()
  first = lines.find_last_where(line => not line.starts_with("#")) else -1
  lines[first + 1..].map(line => "{line}")
}

test "each comment stays above its line, however often the plan is saved and reused" (
  above: [List<Remark>; 9],
  at_end: List<Remark>,
  is_windows: Bool,
  replaces: [Bool; 3],
  seed: u8,
) {
  var lines = copy Line.all, rng = random.new(seed)
  rng.shuffle(edit lines)
  var text = "", expected = Map<Text, List<Text>>()
  for index, line in lines {
    for remark in above[index] { text += " {remark.text}\n\n" }
    if line is :door_retired and above[index].is_empty() { continue }
    text += "{line.typed}\n"
    expected.get_or_insert(line.saved, []).append(above[index].map(remark => "{remark.text}"))
  }

  text += at_end.map(remark => remark.text).join("\n")
  if is_windows { text = "\u{feff}" + text.replace("\n", "\r\n") }
  for index, is_replacing in replaces {
    before = plan.parse(text)
    has_chime = before.rooms.any(room => room.name == "Door" and room.in_use is not none)
    names: List<Text> = if is_replacing and has_chime { ["Door"] } else { [] }
    inn = before.replacing(names).closing(["Barn"])
    saved = next_plan(inn, compose.compose(inn, seed, 2)).written()
    for start, comments in expected { expect comments_above(start, saved) == comments }
    expect comments_above("end", "{saved}end") == at_end.map(remark => "{remark.text}")
    expect saved.lines().count(line => line.starts_with("#"))
      == above.sum(remarks => remarks.size) + at_end.size

    if index > 0 and names.is_empty() { expect saved == text }
    text = saved
  }
}
