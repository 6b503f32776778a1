import ./inns { AnyRooms, Inn, SmallMinimum, calm, closed, normal, room_for, several, urgent }
import ./overlap
import ./samples { FewTunes }

fn composed(inn: Inn, seed: Int = 1) -> Composition { compose(inn.plan(), seed, 10) }

fn names(entries: [board.Entry]) -> List<Text> { entries.map(entry => entry.room.name) }

const small_inn = Inn(
  [calm("Garden"), normal("Snug"), normal("Door", "E5 - C5"), urgent("Kitchen")],
  bells: "C5 D5 E5 G5 A5",
)

test "chimes in use come first, and then the most urgent rooms" {
  result = composed(small_inn)
  expect names(result.board.entries) == ["Door", "Kitchen", "Snug", "Garden"]
  expect result.left_out.is_empty()
}

test "a seed repeats its chimes, and another seed gives others" {
  expect composed(small_inn, 7).board.entries == composed(small_inn, 7).board.entries
  expect composed(small_inn, 7).board.entries != composed(small_inn, 8).board.entries
}

test "a room is left out only once every candidate has been refused" {
  result = composed(Inn([calm("A"), urgent("B")], minimum: 99))
  expect names(result.board.entries) == ["B"]
  [LeftOut { room, tally }] = result.left_out else panic("one room should be left out")
  expect room.name == "A" and tally.is_complete and tally.too_close == tally.tried
}

test "a bell that's a call by itself isn't used in a new chime" {
  result = composed(Inn([calm("Bar", "E5"), urgent("A"), normal("B")], bells: "C5 E5 G5"))
  expect result.left_out.is_empty()
  expect result.board.entries[1..].all(entry => not entry.chime.steps.has(64))
}

// What rings on a listed bell, apart from any new chimes.
type Use = nothing | whole_chime | closed_room | being_replaced | retired | longer_chime

test "a listed bell that's a whole chime in use makes no difference" (
  uses: [Use; 3],
  urgencies: [Urgency; 2],
  minimum: SmallMinimum,
  seed: u8,
) {
  var rooms: List<Room> = [room_for("1", urgencies[0]), room_for("2", urgencies[1])]
  var retired = List<Str>(), replaced = List<Text>(), spare = List<Text>()
  for index, bell in ["C5", "E5", "A5"] {
    use = uses[index]
    if use is not (:whole_chime | :closed_room) { spare.push(bell) }
    if use is :being_replaced { replaced.push(bell) }
    match use {
      :nothing => {}
      :whole_chime | :being_replaced => rooms.push(calm(bell, bell))
      :closed_room => rooms.push(closed(calm(bell, bell)))
      :retired => retired.push(bell)
      :longer_chime => rooms.push(calm(bell, "{bell} - {bell}"))
    }
  }

  if spare.is_empty() { return }  // A plan needs a bell. This case has a test of its own.
  inn = Inn(rooms, bells: "C5 E5 A5", minimum: minimum, retired: retired)
  result = compose(inn.plan(replaced), seed, 8)
  expected = compose(Inn { ..inn, bells: spare.join(" ") }.plan(replaced), seed, 8)
  expect result.board.entries == expected.board.entries and result.left_out == expected.left_out
}

test "a bell that's only retired, being replaced or part of a chime is still tried" {
  rooms: List<Room> = [calm("Door", "G5 A5"), urgent("A")]
  inn = each(
    Inn(rooms, bells: "C5 E5", minimum: 99, retired: ["E5"]).plan(),
    Inn(rooms + [urgent("Desk", "E5")], bells: "C5 E5", minimum: 99).plan(replaced: ["Desk"]),
    Inn(rooms + [calm("Desk", "E5 - E5")], bells: "C5 E5", minimum: 99).plan(),
  )

  expect compose(inn, 1, 64).left_out[0].tally.tried == 1248
}

test "if every bell is a whole chime in use, they're all tried and refused" {
  inn = Inn([calm("Desk", "C5"), calm("Bar", "E5"), urgent("A")], bells: "C5 E5").plan()
  expect compose(inn, 1, 64).left_out.map(left => left.tally)
    == [Tally { tried: 1248, is_complete: true, beginning: 1248 }]
}

test "longer tunes are used if that leaves fewer rooms out" {
  inn = Inn(several(3, :urgent), bells: "C5 E5 G5", minimum: 8).plan()
  expect make_attempt(inn, :first, 1, 100).left_out.size == 1
  expect compose(inn, 1, 100).left_out.is_empty()
}

fn shortfall_of(urgencies: [Urgency]) -> List<Int> {
  left_out = urgencies.map(urgency => LeftOut {
    room: room_for("A", urgency),
    tally: Tally { tried: 0, is_complete: true },
  })

  Composition { board: Board([], 1), left_out }.shortfall()
}

test "one room that's left out counts for more than any that are less urgent" {
  expect shortfall_of([:normal, :normal, :calm]) < shortfall_of([:urgent])
  expect shortfall_of([:urgent, :calm, :calm]) < shortfall_of([:urgent, :normal])
}

// What the innkeeper gets by composing the calm rooms alone, and adding the rest to the saved plan.
fn in_two_runs(calm_only: Plan, whole: Plan, attempt: Attempt, seed: Int) -> Composition {
  var saved = whole
  for entry in make_attempt(calm_only, attempt, seed, 2).board.entries {
    saved.put_in_use(entry.room.number, entry.chime)
  }

  make_attempt(saved, attempt, seed, 2)
}

type FewRooms = Int where 0 <= it <= 4
type HighMinimum = Int where 4 <= it <= 8

test "the set is the usual one, unless fewer are left out when the calm rooms go first" (
  counts: [FewRooms; 3],
  minimum: HighMinimum,
  seed: u8,
) {
  calm_rooms = several(1 + counts[0], :calm)
  others = several(counts[1], :normal) + several(counts[2], :urgent)
  calm_only = Inn(calm_rooms, bells: "C5 E5 A5", minimum: minimum).plan()
  inn = Inn(calm_rooms + others, bells: "C5 E5 A5", minimum: minimum).plan()

  urgent_first = [Attempt.first, :second]
  usual = urgent_first.map(attempt => make_attempt(inn, attempt, seed, 2))
  by_hand = urgent_first.map(attempt => in_two_runs(calm_only, inn, attempt, seed))
  best = (usual + by_hand).min_by(set => set.shortfall()) else panic("there are four sets")
  result = compose(inn, seed, 2)
  expect result.left_out.map(left => left.room) == best.left_out.map(left => left.room)
  expect result.board.in_room_order().map(entry => entry.chime)
    == best.board.in_room_order().map(entry => entry.chime)
}

test "chimes start on different bells where they can" {
  inn = Inn(several(6, :urgent), bells: "C5 D5 E5 G5 A5 C6").plan()
  entries = compose(inn, each(1..4), 300).board.entries
  expect Set.of(entries.map(entry => entry.chime.notes()[0].pitch)).size >= 5
}

test "every rule holds for any small inn" (
  rooms: AnyRooms,
  retired: FewTunes,
  minimum: SmallMinimum,
  seed: u8,
) {
  var inn = Inn(inns.rooms_from(rooms), bells: "C5 E5 A5", minimum: minimum)
  inn.retired = retired.map(tune => tune.chime())
  result = compose(inn.plan(), seed, 2) catch board.Clash { shorter, longer } {
    written = [shorter, longer].map(name => rooms[name.to_int() else -1].1?.notation() else "?")
    expect shorter != longer and written[1].starts_with(written[0])
    return
  }

  entries = result.board.entries
  for index, (_, tune) in rooms {
    given = entries.filter(entry => entry.room.name == "{index}").map(entry => entry.chime)
    expect given.size + result.left_out.count(left => left.room.name == "{index}") == 1
    if tune is some(in_use) { expect given == [in_use.chime()] }
  }

  for left in result.left_out {
    used = entries.count(entry => entry.is_new() and entry.room.urgency == left.room.urgency)
    refused = left.tally.beginning + left.tally.too_close + left.tally.overlap
    expect used + refused == left.tally.tried
  }

  for i, entry in entries {
    expect entry.chime.notes().all(note => note.pitch is 60 | 64 | 69)
    for tune in retired {
      if not entry.is_new() { continue }
      expect difference.between(entry.chime, tune.chime()) >= minimum
      expect not tune.notation().starts_with(entry.chime.notation())
      expect not entry.chime.notation().starts_with(tune.notation())
    }

    for j, other in entries {
      if i == j { continue }
      expect not other.chime.notation().starts_with(entry.chime.notation())
      if entry.is_new() or other.is_new() {
        expect not overlap.is_heard_inside(entry.chime, other.chime)
      }

      if entry.is_new() {
        expect difference.between(entry.chime, other.chime) >= minimum
      }

      for k, third in entries {
        if k != i and (entry.is_new() or other.is_new() or third.is_new()) {
          expect overlap.joint_imitation(entry.chime, other.chime, third.chime) is none
        }
      }
    }
  }
}
