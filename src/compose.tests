import ./overlap
import ./samples { FewTunes, Tune }

fn composed(text: Str, seed: Int = 1) -> Composition { compose(plan.parse(text), seed, 10) }

fn names(entries: [board.Entry]) -> List<Text> { entries.map(entry => entry.room.name) }

const small_inn = """
  bells: C5 D5 E5 G5 A5
  room Garden: calm
  room Snug: normal
  room Door: normal, E5 - C5
  room Kitchen: urgent
  """

test "chimes in use come first, and then the most urgent rooms" {
  result = composed(small_inn)
  expect names(result.board.entries) == ["Door", "Kitchen", "Snug", "Garden"]
  expect result.left_out.is_empty()
}

test "a seed repeats its chimes, and another seed gives others" {
  expect composed(small_inn, 7).board.entries == composed(small_inn, 7).board.entries
  expect composed(small_inn, 7).board.entries != composed(small_inn, 8).board.entries
}

test "a room is left out only once every candidate has been refused" {
  result = composed("bells: C5\nminimum difference: 99\nroom A: calm\nroom B: urgent")
  expect names(result.board.entries) == ["B"]
  [LeftOut { room, tally }] = result.left_out else panic("one room should be left out")
  expect room.name == "A" and tally.is_complete and tally.too_close == tally.tried
}

test "a bell that's a call by itself isn't used in a new chime" {
  result = composed("bells: C5 E5 G5\nroom Bar: calm, E5\nroom A: urgent\nroom B: normal")
  expect result.left_out.is_empty()
  expect result.board.entries[1..].all(entry => not entry.chime.steps.has(64))
}

// What rings on a listed bell, apart from any new chimes.
type Use = nothing | whole_chime | closed_room | being_replaced | retired | longer_chime

test "a listed bell that's a whole chime in use makes no difference" (
  uses: [Use; 3],
  urgencies: [Urgency; 2],
  minimum: SmallMinimum,
  seed: u8,
) {
  var text =
    "minimum difference: {minimum}\nroom 1: {urgencies[0].name}\nroom 2: {urgencies[1].name}\n"
  var closed = List<Text>(), replaced = List<Text>(), spare = List<Text>()
  for index, bell in ["C5", "E5", "A5"] {
    use = uses[index]
    if use is not (:whole_chime | :closed_room) { spare.push(bell) }
    if use is :closed_room { closed.push(bell) }
    if use is :being_replaced { replaced.push(bell) }
    text += match use {
      :nothing => ""
      :retired => "retired: {bell}\n"
      :longer_chime => "room {bell}: calm, {bell} - {bell}\n"
      else => "room {bell}: calm, {bell}\n"
    }
  }

  if spare.is_empty() { return }  // A plan needs a bell. This case has a test of its own.
  inn = plan.parse("bells: C5 E5 A5\n{text}").replacing(replaced).closing(closed)
  result = compose(inn, seed, 8)
  fewer = plan.parse("bells: {spare.join(" ")}\n{text}").replacing(replaced).closing(closed)
  expected = compose(fewer, seed, 8)
  expect result.board.entries == expected.board.entries and result.left_out == expected.left_out
}

test "a bell that's only retired, being replaced or part of a chime is still tried" {
  other = each("retired: E5", "room Desk: urgent, E5", "room Desk: calm, E5 - E5")
  inn = plan.parse(
    "bells: C5 E5\nminimum difference: 99\nroom Door: calm, G5 A5\nroom A: urgent\n{other}"
  )
  names: List<Text> = if other.ends_with(", E5") { ["Desk"] } else { [] }
  expect compose(inn.replacing(names), 1, 64).left_out[0].tally.tried == 1248
}

test "if every bell is a whole chime in use, they're all tried and refused" {
  inn = plan.parse("bells: C5 E5\nroom Desk: calm, C5\nroom Bar: calm, E5\nroom A: urgent")
  expect compose(inn, 1, 64).left_out.map(left => left.tally)
    == [Tally { tried: 1248, is_complete: true, beginning: 1248 }]
}

test "longer tunes are used if that leaves fewer rooms out" {
  var text = "bells: C5 E5 G5\nminimum difference: 8\n"
  for number in 0..3 { text += "room {number}: urgent\n" }
  inn = plan.parse(text)
  expect make_attempt(inn, :first, 1, 100).left_out.size == 1
  expect compose(inn, 1, 100).left_out.is_empty()
}

fn shortfall_of(urgencies: [Urgency]) -> List<Int> {
  left_out = urgencies.map(urgency => LeftOut {
    room: Room { number: 1, name: "A", urgency, in_use: none },
    tally: Tally { tried: 0, is_complete: true },
  })

  Composition { board: Board([], 1), left_out }.shortfall()
}

test "one room that's left out counts for more than any that are less urgent" {
  expect shortfall_of([:normal, :normal, :calm]) < shortfall_of([:urgent])
  expect shortfall_of([:urgent, :calm, :calm]) < shortfall_of([:urgent, :normal])
}

// What the innkeeper gets by composing the calm rooms alone, and adding the rest to the saved plan.
fn in_two_runs(calm_only: Plan, whole: Plan, attempt: Attempt, seed: Int) -> Composition {
  var saved = whole
  for entry in make_attempt(calm_only, attempt, seed, 2).board.entries {
    saved.put_in_use(entry.room.number, entry.chime)
  }

  make_attempt(saved, attempt, seed, 2)
}

type FewRooms = Int where 0 <= it <= 4
type HighMinimum = Int where 4 <= it <= 8

test "the set is the usual one, unless fewer are left out when the calm rooms go first" (
  counts: [FewRooms; 3],
  minimum: HighMinimum,
  seed: u8,
) {
  var text = "bells: C5 E5 A5\nminimum difference: {minimum}\n"
  for number in 0..=counts[0] { text += "room Calm {number}: calm\n" }
  calm_only = plan.parse(text)
  for number in 0..counts[1] { text += "room Normal {number}: normal\n" }
  for number in 0..counts[2] { text += "room Urgent {number}: urgent\n" }
  inn = plan.parse(text)

  urgent_first = [Attempt.first, :second]
  usual = urgent_first.map(attempt => make_attempt(inn, attempt, seed, 2))
  by_hand = urgent_first.map(attempt => in_two_runs(calm_only, inn, attempt, seed))
  best = (usual + by_hand).min_by(set => set.shortfall()) else panic("there are four sets")
  result = compose(inn, seed, 2)
  expect result.left_out.map(left => left.room) == best.left_out.map(left => left.room)
  expect result.board.in_room_order().map(entry => entry.chime)
    == best.board.in_room_order().map(entry => entry.chime)
}

test "chimes start on different bells where they can" {
  var text = "bells: C5 D5 E5 G5 A5 C6\n"
  for number in 0..6 { text += "room {number}: urgent\n" }
  entries = compose(plan.parse(text), each(1..4), 300).board.entries
  expect Set.of(entries.map(entry => entry.chime.notes()[0].pitch)).size >= 5
}

type Rooms = List<(Urgency, Tune?)> where 1 <= it.size <= 7
type SmallMinimum = Int where 1 <= it <= 7

test "every rule holds for any small inn" (
  rooms: Rooms,
  retired: FewTunes,
  minimum: SmallMinimum,
  seed: u8,
) {
  var text = "bells: C5 E5 A5\nminimum difference: {minimum}\n"
  for index, (urgency, tune) in rooms {
    text += "room {index}: {urgency.name}{tune.map(given => ", " + given.notation()) else ""}\n"
  }

  for tune in retired { text += "retired: {tune.notation()}\n" }
  result = compose(plan.parse(text), seed, 2) catch board.Clash { shorter, longer } {
    written = [shorter, longer].map(name => rooms[name.to_int() else -1].1?.notation() else "?")
    expect shorter != longer and written[1].starts_with(written[0])
    return
  }

  entries = result.board.entries
  for index, (_, tune) in rooms {
    given = entries.filter(entry => entry.room.name == "{index}").map(entry => entry.chime)
    expect given.size + result.left_out.count(left => left.room.name == "{index}") == 1
    if tune is some(in_use) { expect given == [in_use.chime()] }
  }

  for left in result.left_out {
    used = entries.count(entry => entry.is_new() and entry.room.urgency == left.room.urgency)
    refused = left.tally.beginning + left.tally.too_close + left.tally.overlap
    expect used + refused == left.tally.tried
  }

  for i, entry in entries {
    expect entry.chime.notes().all(note => note.pitch is 60 | 64 | 69)
    for tune in retired {
      if not entry.is_new() { continue }
      expect difference.between(entry.chime, tune.chime()) >= minimum
      expect not tune.notation().starts_with(entry.chime.notation())
      expect not entry.chime.notation().starts_with(tune.notation())
    }

    for j, other in entries {
      if i == j { continue }
      expect not other.chime.notation().starts_with(entry.chime.notation())
      if entry.is_new() or other.is_new() {
        expect not overlap.is_heard_inside(entry.chime, other.chime)
      }

      if entry.is_new() {
        expect difference.between(entry.chime, other.chime) >= minimum
      }

      for k, third in entries {
        if k != i and (entry.is_new() or other.is_new() or third.is_new()) {
          expect overlap.joint_imitation(entry.chime, other.chime, third.chime) is none
        }
      }
    }
  }
}
