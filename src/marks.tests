import ./inns { Inn, calm }

// The plan's order isn't the alphabet's.
type Place = snug | kitchen | attic | hall

type Rang = List<Place> where 1 <= it.size <= 2
type Quiz = List<Rang> where 1 <= it.size <= 6

// A listener's answer to each question, which is none if it's absent.
type Paper = [List<Place>?; 6]

fn marked(key: Str, sheets: Str) -> Text {
  rooms = Inn(Place.all.map(place => calm(place.name))).rooms
  read = answers.read_key(key, rooms)
  var pile = answers.Pile()
  pile.add_file(sheets, read)
  mark(read.rang, pile.sheets, rooms.size).text(rooms)
}

test "a room is only taken for another if one is missed and one is wrongly named" {
  (answer, marks) = each(
    ("attic + snug", "2 of 2\n"),
    ("snug", "1 of 2\n\nMissed:\n  attic: 1 of 1\n"),
    ("snug + hall", "1 of 2\n\nMissed:\n  attic: 1 of 1, taken for hall (1)\n"),
    ("hall", "0 of 2\n\nMissed:\n  snug: 1 of 1\n  attic: 1 of 1\n"),
    ("hall + kitchen", "0 of 2\n\nMissed:\n  snug: 1 of 1\n  attic: 1 of 1\n"),
  )

  expect marked("1. attic + snug", "listener: Ann\n1. {answer}") == "Ann: {marks}"
}

// The places that appear in the list, each with how often it does, in the order of the report.
fn ranked(places: [Place]) -> List<(Place, Int)> {
  var found = List<(Place, Int)>()
  for times in reverse 1..places.size + 1 {
    for place in Place.all {
      if places.count(listed => listed == place) == times { found.push((place, times)) }
    }
  }

  found
}

fn lacking(these: [Place], those: [Place]) -> List<Place> {
  Place.all.filter(place => these.has(place) and not those.has(place))
}

// Marks the papers a question at a time, as the innkeeper would by hand.
fn marked_by_hand(quiz: Quiz, papers: [Paper]) -> Text {
  var text = "", missed = List<Place>(), mix_ups = List<(Place, Place)>()
  calls = quiz.flat_map(rang => lacking(rang, []))
  for listener, paper in papers {
    before = missed.size
    for index, rang in quiz {
      named = paper[index] else []
      missed.append(lacking(rang, named))
      if (lacking(rang, named), lacking(named, rang)) is ([lost], [other]) {
        mix_ups.push((lost, other))
      }
    }

    text += "{-listener}: {calls.size - (missed.size - before)} of {calls.size}\n"
  }

  if not missed.is_empty() { text += "\nMissed:\n" }
  for (place, times) in ranked(missed) {
    text += "  {place}: {times} of {calls.count(call => call == place) * papers.size}"
    for index, (other, count) in ranked(
      mix_ups.filter(pair => pair.0 == place).map(pair => pair.1)
    ) {
      text += "{if index == 0 { ", taken for" } else { "," }} {other} ({count})"
    }

    text += "\n"
  }

  text
}

fn answer_line(index: Int, places: [Place]) -> Text {
  "{index + 1}. {places.map(place => place.name).join(" + ")}\n"
}

test "any sheets get the marks that they would by hand" (
  quiz: Quiz,
  first: Paper,
  more: List<Paper>,
) {
  var key = "", sheets = "", papers: List<Paper> = [first] + more
  for index, rang in quiz { key += answer_line(index, rang) }
  for listener, edit paper in papers {
    sheets += "listener: {-listener}\n"
    for index, rang in reverse quiz {
      edit named = paper[index] else continue

      // An answer with more rooms than rang would be refused, which src/answers.tests covers.
      while lacking(named, []).size > lacking(rang, []).size { _ = named.pop() }
      sheets += answer_line(index, named)
    }
  }

  expect marked(key, sheets) == marked_by_hand(quiz, papers)
}
