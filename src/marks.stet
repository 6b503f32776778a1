// Marks the listeners' sheets against the key, and says which rooms they missed.
import ./answers { Answers, Sheet }
import ./plan { Room }

// A room that rang in a question. The room is its index in the plan.
data Call { question: Int, room: Int }

data Score { listener: Text, right: Int }

// These count every listener's answers. `taken_for` has a count for each other room's index.
data RoomMarks { calls: Int = 0, missed: Int = 0, taken_for: Map<Int, Int> = Map() }

// `calls` is how many each listener heard. `rooms` is in the plan's order.
pub data Marks { calls: Int, scores: List<Score>, rooms: List<RoomMarks> }

spec fn names(named: Answers, call: Call) -> Bool {
  named.get(call.question) is some(rooms) and rooms.has(call.room)
}

spec fn missed_in(calls: [Call], named: Answers, room: Int) -> Int {
  calls.count(call => call.room == room and not names(named, call))
}

// A call is right if its room is named.
spec fn are_scores(scores: [Score], calls: [Call], sheets: [Sheet]) -> Bool {
  scores.size == sheets.size and every index, sheet in sheets {
    scores[index].listener == sheet.listener
      and scores[index].right == calls.count(call => names(sheet.named, call))
  }
}

// Otherwise it counts against the room that rang.
spec fn are_room_marks(rooms: [RoomMarks], calls: [Call], sheets: [Sheet]) -> Bool {
  every index, room in rooms {
    room.calls == sheets.size * calls.count(call => call.room == index)
      and room.missed == sheets.sum(sheet => missed_in(calls, sheet.named, index))
  }
}

pub fn mark(rang: Answers, sheets: [Sheet], room_count: Size) -> Marks {
  spec heard = calls_in(rang)
  claim result.calls == heard.size
  claim are_scores(result.scores, heard, sheets)
  claim result.rooms.size == room_count and are_room_marks(result.rooms, heard, sheets)

  // No call is lost, or counted twice.
  claim result.scores.sum(score => score.right) + result.rooms.sum(room => room.missed)
    == sheets.size * result.calls

  calls = calls_in(rang)
  var scores = List<Score>(), rooms = List.filled(room_count, RoomMarks {})
  for done, sheet in sheets {
    invariant are_scores(scores, calls, sheets[..done])
    invariant rooms.size == room_count and are_room_marks(rooms, calls, sheets[..done])
    invariant scores.sum(score => score.right) + rooms.sum(room => room.missed) == done * calls.size

    right = mark_calls(calls, rang, sheet.named, edit rooms)
    scores.push(Score { listener: sheet.listener, right })
  }

  Marks { calls: calls.size, scores, rooms }
}

fn calls_in(rang: Answers) -> List<Call> {
  // Each room that rang in a question is one call, and there are no others.
  claim every call: Call { result.count_of(call) == Int(names(rang, call)) }

  var calls = List<Call>()
  for question, rooms in rang {
    invariant every call: Call {
      calls.count_of(call) == Int(names(rang, call) and not _rest.has(call.question))
    }

    calls.append(calls_for(question, rooms))
  }

  calls
}

fn calls_for(question: Int, rooms: Set<Int>) -> List<Call> {
  claim every call: Call {
    result.count_of(call) == Int(call.question == question and rooms.has(call.room))
  }

  var calls = List<Call>()
  for room in rooms { calls.push(Call { question, room }) }

  calls
}

spec fn has_added(after: [RoomMarks], before: [RoomMarks], calls: [Call], named: Answers) -> Bool {
  after.size == before.size and every index, room in after {
    room.calls == before[index].calls + calls.count(call => call.room == index)
      and room.missed == before[index].missed + missed_in(calls, named, index)
  }
}

// Adds one listener's answers to the rooms' marks, and returns how many calls were right.
fn mark_calls(calls: [Call], rang: Answers, named: Answers, edit rooms: [RoomMarks]) -> Int {
  claim result == calls.count(call => names(named, call))
  claim has_added(rooms, old rooms, calls, named)
  claim result + rooms.sum(room => room.missed) == (old rooms).sum(room => room.missed) + calls.size

  var right = 0
  for done, call in calls {
    invariant right == calls[..done].count(earlier => names(named, earlier))
    invariant has_added(rooms, old rooms, calls[..done], named)
    invariant right + rooms.sum(room => room.missed) == (old rooms).sum(room => room.missed) + done

    rooms[call.room].calls += 1
    answer = named.get(call.question)
    if answer?.has(call.room) == true {
      right += 1
      continue
    }

    rooms[call.room].missed += 1
    if answer is some(given) and stand_in(rang[call.question], given) is some(other) {
      rooms[call.room].taken_for.increment(other)
    }
  }

  right
}

// The room that was named in place of the one that was missed, if there's just one of each.
fn stand_in(rang: Set<Int>, named: Set<Int>) -> Int? {
  [_] = rang.difference(named).keys() else return none
  [other] = named.difference(rang).keys() else return none
  other
}

pub fn Marks.text(self, rooms: [Room]) -> Text {
  var text = ""
  for score in @scores { text += "{score.listener}: {score.right} of {@calls}\n" }

  missed = highest_first(Map.of(rooms, room => (room.number - 1, @rooms[room.number - 1].missed)))
  if not missed.is_empty() { text += "\nMissed:\n" }
  for (index, count) in missed {
    text += "  {rooms[index].name}: {count} of {@rooms[index].calls}"
    others = highest_first(@rooms[index].taken_for)
      .map(((other, times)) => { "{rooms[other].name} ({times})" })

    if not others.is_empty() { text += ", taken for {others.join(", ")}" }
    text += "\n"
  }

  text
}

// Each room's index and its count, unless that's 0. A tie goes by the plan's order.
fn highest_first(counts: Map<Int, Int>) -> List<(Int, Int)> {
  counts
    .filter_map((index, count) => if count > 0 { (index, count) } else { none })
    .sorted_by(((index, count)) => (-count, index))
}
