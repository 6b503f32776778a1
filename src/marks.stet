// Marks the listeners' sheets against the key, and says which rooms they missed.
import ./answers { Answers, Sheet }
import ./plan { Room, RoomNumber }

// A room that rang in a question. The marks count it as one call.
data Asked { question: Int, room: RoomNumber }

data Score { listener: Text, right: Int }

// These count every listener's answers.
data RoomMarks { calls: Int = 0, missed: Int = 0, taken_for: Map<RoomNumber, Int> = Map() }

// `calls` is how many each listener heard. `rooms` is in the plan's order.
pub data Marks { calls: Int, scores: List<Score>, rooms: List<RoomMarks> }

// A Map would need no arithmetic, but it makes marking up to twice as slow.
fn marks_of(rooms: [RoomMarks], room: RoomNumber) -> edit RoomMarks { rooms[room - 1] }

spec fn names(named: Answers, call: Asked) -> Bool {
  named.get(call.question) is some(rooms) and rooms.has(call.room)
}

spec fn missed_in(calls: [Asked], named: Answers, room: Int) -> Int {
  calls.count(call => call.room == room and not names(named, call))
}

// A call is right if its room is named.
spec fn are_scores(scores: [Score], calls: [Asked], sheets: [Sheet]) -> Bool {
  scores.size == sheets.size and every index, sheet in sheets {
    scores[index].listener == sheet.listener
      and scores[index].right == calls.count(call => names(sheet.named, call))
  }
}

// Otherwise it counts against the room that rang.
spec fn are_room_marks(rooms: [RoomMarks], calls: [Asked], sheets: [Sheet]) -> Bool {
  every index, room in rooms {
    room.calls == sheets.size * calls.count(call => call.room == index + 1)
      and room.missed == sheets.sum(sheet => missed_in(calls, sheet.named, index + 1))
  }
}

spec fn total_missed(rooms: [RoomMarks]) -> Int { rooms.sum(room => room.missed) }

pub fn mark(rang: Answers, sheets: [Sheet], room_count: Size) -> Marks {
  spec heard = calls_in(rang)
  claim result.calls == heard.size
  claim are_scores(result.scores, heard, sheets)
  claim result.rooms.size == room_count and are_room_marks(result.rooms, heard, sheets)

  // No call is lost, or counted twice.
  claim result.scores.sum(score => score.right) + total_missed(result.rooms)
    == sheets.size * result.calls

  calls = calls_in(rang)
  var scores = List<Score>(), rooms = List.filled(room_count, RoomMarks {})
  for done, sheet in sheets {
    invariant are_scores(scores, calls, sheets[..done])
    invariant rooms.size == room_count and are_room_marks(rooms, calls, sheets[..done])

    right = mark_calls(calls, rang, sheet.named, edit rooms)
    scores.push(Score { listener: sheet.listener, right })
  }

  Marks { calls: calls.size, scores, rooms }
}

fn calls_in(rang: Answers) -> List<Asked> {
  // Each room that rang in a question is one call, and there are no others.
  claim every call: Asked { result.count_of(call) == Int(names(rang, call)) }

  var calls = List<Asked>()
  for question, rooms in rang {
    invariant every call: Asked {
      calls.count_of(call) == Int(names(rang, call) and not _rest.has(call.question))
    }

    calls.append(calls_for(question, rooms))
  }

  calls
}

fn calls_for(question: Int, rooms: Set<RoomNumber>) -> List<Asked> {
  claim every call: Asked {
    result.count_of(call) == Int(call.question == question and rooms.has(call.room))
  }

  var calls = List<Asked>()
  for room in rooms { calls.push(Asked { question, room }) }

  calls
}

spec fn has_added(after: [RoomMarks], before: [RoomMarks], calls: [Asked], named: Answers) -> Bool {
  after.size == before.size and every index, room in after {
    room.calls == before[index].calls + calls.count(call => call.room == index + 1)
      and room.missed == before[index].missed + missed_in(calls, named, index + 1)
  }
}

// Adds one listener's answers to the rooms' marks, and returns how many calls were right.
fn mark_calls(calls: [Asked], rang: Answers, named: Answers, edit rooms: [RoomMarks]) -> Int {
  claim result == calls.count(call => names(named, call))
  claim has_added(rooms, old rooms, calls, named)
  claim result + total_missed(rooms) == total_missed(old rooms) + calls.size

  var right = 0
  for done, call in calls {
    invariant right == calls[..done].count(earlier => names(named, earlier))
    invariant has_added(rooms, old rooms, calls[..done], named)
    invariant right + total_missed(rooms) == total_missed(old rooms) + done

    edit room = marks_of(edit rooms, call.room)
    room.calls += 1
    answer = named.get(call.question)
    if answer?.has(call.room) == true {
      right += 1
      continue
    }

    room.missed += 1
    if answer is some(given) and stand_in(rang[call.question], given) is some(other) {
      room.taken_for.increment(other)
    }
  }

  right
}

// The room that was named in place of the one that was missed, if there's just one of each.
fn stand_in(rang: Set<RoomNumber>, named: Set<RoomNumber>) -> RoomNumber? {
  [_] = rang.difference(named).keys() else return none
  [other] = named.difference(rang).keys() else return none
  other
}

pub fn Marks.text(self, rooms: [Room]) -> Text {
  var text = ""
  for score in @scores { text += "{score.listener}: {score.right} of {@calls}\n" }

  name_of = Map.of(rooms, room => (room.number, room.name))
  missed = highest_first(Map.of(rooms, room => (room.number, marks_of(@rooms, room.number).missed)))
  if not missed.is_empty() { text += "\nMissed:\n" }
  for (room, count) in missed {
    text += "  {name_of[room]}: {count} of {marks_of(@rooms, room).calls}"
    others = highest_first(marks_of(@rooms, room).taken_for)
      .map(((other, times)) => { "{name_of[other]} ({times})" })

    if not others.is_empty() { text += ", taken for {others.join(", ")}" }
    text += "\n"
  }

  text
}

// Each room and its count, unless that's 0. A tie goes by the plan's order.
fn highest_first(counts: Map<RoomNumber, Int>) -> List<(RoomNumber, Int)> {
  counts
    .filter_map((room, count) => if count > 0 { (room, count) } else { none })
    .sorted_by(((room, count)) => (-count, room))
}
