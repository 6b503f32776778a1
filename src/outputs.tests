import ./chime
import ./difference
import ./samples { Tune }

fn name_for(room: Str) -> Text {
  wav_name(Room { number: 7, name: room, urgency: :calm, in_use: none })
}

test "any room's name makes a safe file name" {
  expect name_for("Front door") == "07-front-door.wav"
  expect name_for("../Café #2/..") == "07-café-2.wav"
  expect name_for("???") == "07.wav"
  expect name_for("桜".repeat(500)) == "07-{"桜".repeat(26)}.wav"
}

type Rooms = List<(plan.Urgency, Tune?)> where 1 <= it.size <= 6
type SmallMinimum = Int where 1 <= it <= 9

test "the saved plan reads back with each room's own chime" (
  rooms: Rooms,
  minimum: SmallMinimum,
  step_ms: plan.StepMs,
) {
  var text = "bells: C5 F#5 Bb5\nminimum difference: {minimum}\nstep: {step_ms}\n"
  for index, (urgency, tune) in rooms {
    text += "room #{index}: east, up: {urgency.name}"
    text += "{tune.map(given => ", " + given.notation()) else ""}\n"
  }

  inn = plan.parse(text)
  composition = compose.compose(inn, 1, 2) catch _ { return }
  saved = files(inn, composition, 1).first_where(file => file.name == "plan.txt")
  some(File { content: :text(written), .. }) = saved else panic("the plan is saved as text")
  next = plan.parse(written)
  expect (next.bells, next.minimum, next.step_ms) == (inn.bells, minimum, step_ms)
  expect next.rooms == inn.rooms.map(room => {
    entry = composition.board.entries.first_where(given => given.room.name == room.name)
    Room { ..room, in_use: entry?.chime }
  })
}

// For each run, whether to replace each room's chime if it has one.
type Runs = List<[Bool; 3]> where it.size <= 6

test "no retired chime comes back, however often the plan is saved and reused" (
  runs: Runs,
  minimum: SmallMinimum,
  seed: u8,
) {
  var text = "bells: C5 E5 A5\nminimum difference: {minimum}\n"
  text += "room A: urgent\nroom B: urgent\nroom C: calm, C5 - E5\n"
  var remembered = List<chime.Chime>()
  for wanted in runs {
    before = plan.parse(text)
    named = before.rooms.filter(room => wanted[room.number - 1] and room.in_use is not none)
    remembered.append(named.filter_map(room => room.in_use))
    inn = before.replacing(named.map(room => room.name))
    text = next_plan(inn, compose.compose(inn, seed, 2)).written()
    for index, room in plan.parse(text).rooms {
      was = before.rooms[index]
      if was.in_use is not none and not named.has(was) {
        expect room == was
        continue
      }

      tune = room.in_use else continue
      for retired in remembered {
        expect difference.between(tune, retired) >= minimum
        expect not tune.notation().starts_with(retired.notation())
        expect not retired.notation().starts_with(tune.notation())
      }
    }
  }
}
