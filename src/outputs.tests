import random
import ./answers
import ./difference
import ./inns { AnyRooms, Closings, Inn, SmallMinimum, calm, closed, urgent }
import ./samples { FewTunes, Tune }

fn name_for(room: Str) -> Text { wav_name(Room { ..calm(room), number: 7 }) }

test "any room's name makes a safe file name" {
  expect name_for("Front door") == "07-front-door.wav"
  expect name_for("../Café #2/..") == "07-café-2.wav"
  expect name_for("???") == "07.wav"
  expect name_for("桜".repeat(500)) == "07-{"桜".repeat(26)}.wav"
}

test "the saved plan reads back with each room's own chime" (
  rooms: AnyRooms,
  minimum: SmallMinimum,
  step_ms: plan.StepMs,
) {
  named = inns.rooms_from(rooms).map(room => Room { ..room, name: "#{room.name}: east, up" })
  inn = Inn(named, bells: "C5 F#5 Bb5", minimum: minimum, step_ms: step_ms).plan()
  composition = compose.compose(inn, 1, 2) catch _ { return }
  saved = files(inn, composition, 1).first_where(file => file.name == "plan.txt")
  some(File { content: :text(written), .. }) = saved else panic("the plan is saved as text")
  next = plan.parse(written)
  expect (next.bells, next.minimum, next.step_ms) == (inn.bells, minimum, step_ms)
  expect next.rooms == inn.rooms.map(room => {
    entry = composition.board.entries.first_where(given => given.room.name == room.name)
    Room { ..room, in_use: entry?.chime }
  })
}

// For each run, whether to replace each room's chime if it has one.
type Runs = List<[Bool; 3]> where it.size <= 6

test "no retired chime comes back, however often the plan is saved and reused" (
  runs: Runs,
  minimum: SmallMinimum,
  seed: u8,
) {
  rooms = [urgent("A"), urgent("B"), calm("C", "C5 - E5")]
  var text = Inn(rooms, bells: "C5 E5 A5", minimum: minimum).text()
  var remembered = List<Chime>()
  for wanted in runs {
    before = plan.parse(text)
    named = before.rooms.filter(room => wanted[room.number - 1] and room.in_use is not none)
    remembered.append(named.filter_map(room => room.in_use))
    inn = before.replacing(named.map(room => room.name))
    text = next_plan(inn, compose.compose(inn, seed, 2)).written()
    for index, room in plan.parse(text).rooms {
      was = before.rooms[index]
      if was.in_use is not none and not named.has(was) {
        expect room == was
        continue
      }

      tune = room.in_use else continue
      for retired in remembered {
        expect difference.between(tune, retired) >= minimum
        expect not tune.notation().starts_with(retired.notation())
        expect not retired.notation().starts_with(tune.notation())
      }
    }
  }
}

fn saved_for(inn: Plan, seed: Int) -> List<File> { files(inn, compose.compose(inn, seed, 2), seed) }

fn content_of(saved: [File], name: Str) -> Content {
  saved.first_where(file => file.name == name)?.content else panic("{name} isn't saved")
}

test "closing rooms drops their sounds, and changes no other room's or the saved plan" (
  tunes: FewTunes,
  closings: Closings,
  minimum: SmallMinimum,
  seed: u8,
) {
  rooms = [calm("First")] + inns.without_clashes(tunes, closings) + [urgent("Last")]
  inn = Inn(rooms, bells: "C5 E5 A5", minimum: minimum)
  names = rooms.filter(room => room.is_closed).map(room => room.name)
  (summer, winter) = (saved_for(plan.parse(inn.text()), seed), saved_for(inn.plan(), seed))
  expect content_of(winter, "plan.txt") == content_of(summer, "plan.txt")
  expect winter.filter(file => file.name.starts_with("rooms/")) == summer.filter(file => {
    file.name.starts_with("rooms/")
      and not names.any(name => file.name.ends_with("-{name.lower_ascii()}.wav"))
  })
}

test "a closed room has no card, and doesn't set the chart's scales" {
  open: List<Room> = [calm("Hall", "C5 G5"), urgent("Loft", "G5 - G5")]
  inn = Inn([closed(calm("Barn", "C2 - - - - - - - C8"))] + open)
  expect content_of(saved_for(inn.plan(), 1), "chart.svg")
    == content_of(saved_for(Inn(open).plan(), 1), "chart.svg")
}

// One thing that may differ between two runs for the same inn.
type Change = nothing | seed(u8) | step | closed | name | chime(Tune) | urgency | new_bells

// The files for rooms that have these tunes, or none if the plan is refused.
fn saved_after(change: Change, first: Tune, others: FewTunes) -> (Plan, List<File>)? {
  var inn = Inn([calm("Door", first.notation())] + inns.without_clashes(others), step_ms: 20)
  var seed = 1
  match change {
    :nothing => {}
    :seed(other) => seed = other
    :step => inn.step_ms = 21
    :closed => inn.rooms[0].is_closed = true
    :name => inn.rooms[0].name = "Porch"
    :chime(tune) => inn.rooms[0].in_use = tune.chime()
    :urgency => inn.rooms[0].urgency = :urgent
    :new_bells => inn.bells = "D5"
  }

  changed = inn.plan() catch _ { return none }
  saved = saved_for(changed, seed) catch _ { return none }
  (changed, saved)
}

fn text_of(saved: [File], name: Str) -> Text {
  :text(text) = content_of(saved, name) else panic("{name} isn't text")
  text
}

// What a listener hears in each question, and the answers that they should give.
fn quiz_in(saved: [File], step_ms: Int) -> (List<List<u8>>, List<Text>) {
  sounds = saved.filter(file => file.name.starts_with("quiz/question-"))
  lines =
    text_of(saved, "answer-key.txt").lines().filter(line => line.cut('.').0.to_int() is not none)
  (sounds.map(file => file.content.bytes(step_ms)), lines.map(line => "{line}"))
}

test "a sheet is marked against a key just if their quizzes have the same sounds and answers" (
  first: Tune,
  others: FewTunes,
  change: Change,
) {
  set_time_limit(120s)
  (sat_inn, sat) = saved_after(:nothing, first, others) else return
  (inn, saved) = saved_after(change, first, others) else return
  sheet = "listener: Ann\n" + text_of(sat, "answer-key.txt").trim_prefix(quiz.key_heading)
  key = answers.read_key(text_of(saved, "answer-key.txt"), inn.rooms)
  is_same_quiz = quiz_in(sat, sat_inn.step_ms) == quiz_in(saved, inn.step_ms)
  var pile = answers.Pile()
  pile.add_file(sheet, key) catch e {
    expect not is_same_quiz and e.line == 2
    return
  }

  expect is_same_quiz
}

// A line of a plan as it's typed, and how it begins once it's saved.
table Line     | typed: Str                 | saved: Str {
  bells        | "Bells : E5 C5"            | "bells:"
  minimum      | "minimum difference: 1"    | "minimum difference:"
  step         | "step: 90"                 | "step:"
  kept_room    | "room Door: calm, A5 - G5" | "room Door:"
  new_room     | "room #2: calm"            | "room #2:"
  closed_room  | "room Barn: calm, B5"      | "room Barn:"
  retired      | "retired: G#5"             | "retired: Ab5\n"
  same_retired | "retired: Ab5 -"           | "retired: Ab5\n"
  door_retired | "retired: A5 - G5"         | "retired: A5 - G5\n"
}

table Remark | text: Str {
  bare       | "#"
  spaced     | "#  Café \t ## 2"
  room       | "# room Cellar: calm, C5 - G5"
  setting    | "#step: 100"
}

// The comments that are directly above the line that begins this way.
fn comments_above(start: Str, saved: Str) -> List<Text> {
  (before, some(_)) = "\n{saved}".cut_text("\n{start}") else return []
  lines = before.split('\n').list()
  first = lines.find_last_where(line => not line.starts_with("#")) else -1
  lines[first + 1..].map(line => "{line}")
}

test "each comment stays above its line, however often the plan is saved and reused" (
  above: [List<Remark>; 9],
  at_end: List<Remark>,
  is_windows: Bool,
  replaces: [Bool; 3],
  seed: u8,
) {
  var lines = copy Line.all, rng = random.new(seed)
  rng.shuffle(edit lines)
  var text = "", expected = Map<Text, List<Text>>()
  for index, line in lines {
    for remark in above[index] { text += " {remark.text}\n\n" }
    if line is :door_retired and above[index].is_empty() { continue }
    text += "{line.typed}\n"
    expected.get_or_insert(line.saved, []).append(above[index].map(remark => "{remark.text}"))
  }

  text += at_end.map(remark => remark.text).join("\n")
  if is_windows { text = "\u{feff}" + text.replace("\n", "\r\n") }
  for index, is_replacing in replaces {
    before = plan.parse(text)
    has_chime = before.rooms.any(room => room.name == "Door" and room.in_use is not none)
    names: List<Text> = if is_replacing and has_chime { ["Door"] } else { [] }
    inn = before.replacing(names).closing(["Barn"])
    saved = next_plan(inn, compose.compose(inn, seed, 2)).written()
    for start, comments in expected { expect comments_above(start, saved) == comments }
    expect comments_above("end", "{saved}end") == at_end.map(remark => "{remark.text}")
    expect saved.lines().count(line => line.starts_with("#"))
      == above.sum(remarks => remarks.size) + at_end.size

    if index > 0 and names.is_empty() { expect saved == text }
    text = saved
  }
}
