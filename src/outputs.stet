// The files that a run saves. A sound is only described here, and is made as it's saved, so that a
// large inn's sounds are never all in memory at once.
import unicode
import ./board { Entry }
import ./chart
import ./compose { Composition }
import ./plan { Plan, Room }
import ./quiz
import ./report
import ./sound { Call }

pub type Content = text(Text) | sound(List<Call>)

// `name` is relative to the output folder.
pub data File { name: Text, content: Content }

pub const folders: List<Text> = ["rooms", "quiz"]

// File systems allow 255 bytes, and the room's number keeps a shortened name unique.
const longest_slug = 80

// The report is last, so a folder that has it is complete.
pub fn files(inn: Plan, composition: Composition, seed: Int) -> List<File> {
  proved require composition.is_for(inn)
  claim result.has(File { name: "plan.txt", content: :text(next_plan(inn, composition).written()) })

  var all = List<File>()
  for entry in composition.board.in_room_order() {
    calls: List<Call> = [Call { chime: entry.chime, start: 0 }]
    all.push(File { name: "rooms/{wav_name(entry.room)}", content: :sound(calls) })
  }

  // The key is outside the quiz's folder, so that the folder can be handed to the staff.
  questions = quiz.questions(composition.board, seed)
  for question in questions {
    all.push(File { name: "quiz/{question.wav_name()}", content: :sound(question.calls) })
  }

  all.push(File {
    name: "quiz/index.html",
    content: :text(quiz.page(composition.board, questions)),
  })

  all.push(File { name: "answer-key.txt", content: :text(quiz.answer_key(questions)) })
  picture = chart.svg(composition.board.in_room_order())
  all.push(File { name: "chart.svg", content: :text(picture) })
  all.push(File { name: "plan.txt", content: :text(next_plan(inn, composition).written()) })
  all.push(File { name: "report.txt", content: :text(report.text(composition, inn.step_ms)) })
  all
}

// Each room that has an entry has that entry's chime, and nothing else has changed.
spec fn is_filled_in(next: Plan, inn: Plan, entries: [Entry]) -> Bool {
  next.bells == inn.bells
    and next.minimum == inn.minimum
    and next.step_ms == inn.step_ms
    and next.rooms.size == inn.rooms.size
    and every index, room in inn.rooms {
      (next.rooms[index] == room or any entry in entries { entry.room == room })
        and every entry in entries {
          if entry.room == room { next.rooms[index] == Room { ..room, in_use: entry.chime } }
        }
    }
}

// The plan with the new chimes marked as in use, so that rooms can be added later.
fn next_plan(inn: Plan, composition: Composition) -> Plan {
  proved require composition.is_for(inn)
  claim is_filled_in(result, inn, composition.board.entries)

  // The saved plan never loses or changes a chime that was in use.
  claim every index, room in inn.rooms { room.in_use is none or result.rooms[index] == room }

  var next = inn
  for done, entry in composition.board.entries {
    invariant is_filled_in(next, inn, composition.board.entries[..done])

    next.put_in_use(entry.room.number, entry.chime)
  }

  next
}

fn wav_name(room: Room) -> Text {
  var letters = ""
  for c in unicode.lower(room.name).chars {
    letters.push_char(if unicode.is_letter(c) or c.is_digit() { c } else { ' ' })
  }

  var name = room.number.zero_pad(2)
  for word in letters.first_bytes(longest_slug).words() { name += "-{word}" }
  "{name}.wav"
}

pub fn Content.bytes(self, step_ms: Int) -> List<u8> {
  match self {
    :text(text) => copy text.bytes
    :sound(calls) => sound.wav(calls, step_ms)
  }
}
