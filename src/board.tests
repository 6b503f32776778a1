import ./inns { Inn, normal, using }
import ./mixing
import ./samples { FewTunes, Tune }

fn objection_to(
  notation: Str,
  in_use: [Str],
  minimum: Minimum = 1,
  retired: [Str] = [],
) -> Objection? {
  var board = Inn(using(in_use), minimum: minimum, retired: retired).board()
  objection = board.offer(normal("new"), chime.parse(notation))
  expect board.entries.size == in_use.size + Int(objection is none)
  objection
}

test "chimes in use are kept even if they're alike" {
  board = Inn(using(["E5 - C5", "G5 - E5"]), minimum: 9).board()
  expect board.entries.map(entry => entry.chime.notation()) == ["E5 - C5", "G5 - E5"]
}

test "a chime in use can't be the beginning of another" {
  expect Inn(using(["C5 D5", "G5", "C5 D5 E5"])).board() fails Clash { shorter: "R1", longer: "R3" }
  expect Inn(using(["C5 D5 E5", "C5 D5"])).board() fails Clash { shorter: "R2", longer: "R1" }
  expect Inn(using(["C5 D5", "C5 D5"])).board() fails Clash { shorter: "R1", longer: "R2" }
}

test "a new chime can't begin another, or begin with one" {
  expect objection_to(each("C5 D5", "C5 D5 E5", "C5 D5 E5 - G5"), ["C5 D5 E5"]) == :beginning
}

test "a difference of exactly the minimum is enough" {
  expect objection_to("A5 - G5 A5", ["C5 D5 E5"], minimum: 3) is none
  expect objection_to("A5 - G5 A5", ["C5 D5 E5"], minimum: 4) == :too_close
}

test "an imitation is refused, whichever of the three chimes comes last" {
  (quick, low, high) = ("C5 E5 G5 A5", "C5 - G5 - - D5", "D5 - - E5 - A5")
  expect objection_to(quick, [low, high]) == :overlap
  expect objection_to(low, [quick, high]) == :overlap
  expect objection_to(high, [quick, low]) == :overlap
  expect objection_to(quick, [each(low, high)]) is none
}

test "a room that rings twice mustn't imitate another" {
  (doubled, slow) = ("C5 C5 G5 G5", "C5 - G5 - - - D5")
  expect objection_to(doubled, [slow]) == :overlap
  expect objection_to(slow, [doubled]) == :overlap
}

test "a new chime isn't blamed when one chime in use is heard inside another" {
  expect objection_to("D5 F5 G5 B5", ["C5", "E5 - C5"]) is none
  expect objection_to("F5 A5 B5 - D6", ["E5 - C5", "G5 - E5 - C5"]) is none

  // This one strikes the E5 too, but that's never the note that's missing.
  expect objection_to("E5 E5 E5 E5", ["E5 - C5", "G5 - E5 - C5"]) is none
}

test "a new chime is blamed if it supplies a missing note at another timing" {
  expect objection_to("C5 C5 C5 C5", ["E5 - C5", "G5 - E5 - C5 - E5"]) == :overlap
  expect objection_to("E5 E5 E5 E5", ["E5 - C5", "C5 - - E5 - C5"]) == :overlap
}

test "a new chime is blamed if it completes the longer of the two" {
  expect objection_to("D5 F5 G5 B5", ["E5 - C5", "G5 - E5 - C5"]) == :overlap
}

test "a new chime can't begin a retired one, begin with one, or be too like one" {
  retired = ["C5 D5 E5"]
  expect objection_to(each("C5 D5", "C5 D5 E5", "C5 D5 E5 - G5"), [], 1, retired) == :beginning
  expect objection_to("F5 G5 A5", [], 1, retired) == :too_close
  expect objection_to("A5 - G5 A5", [], 4, retired) == :too_close
  expect objection_to("A5 - G5 A5", [], 3, retired) is none
}

test "the reasons have the same precedence, whichever chime is retired" {
  (begun, alike) = ("C5 D5", "F5 G5 A5")
  expect objection_to("C5 D5 E5", [alike], retired: [begun]) == :beginning
  expect objection_to("C5 D5 E5", [begun], retired: [alike]) == :beginning
  expect objection_to("C5 D5 E5", ["D5"]) == :overlap
  expect objection_to("C5 D5 E5", ["D5"], retired: [alike]) == :too_close
}

test "a retired chime plays no part in an overlap" {
  (quick, low, high) = ("C5 E5 G5 A5", "C5 - G5 - - D5", "D5 - - E5 - A5")
  expect objection_to(quick, [low], retired: [high]) is none
  expect objection_to(low, [high], retired: [quick]) is none
  expect objection_to(quick, [], retired: ["E5"]) is none
}

// Whether the tune is imitated, or is part of an imitation that isn't heard once it's silenced.
fn is_to_blame(tune: Chime, in_use: [Chime]) -> Bool {
  for target in in_use {
    if not mixing.timings(target, tune, tune).is_empty() { return true }
    for other in in_use {
      if not mixing.timings(tune, target, other).is_empty() { return true }
      if other == target { continue }
      for (_, start) in mixing.timings(target, tune, other) {
        if not mixing.is_heard(target, [(other, start)]) { return true }
      }
    }
  }

  false
}

test "a tune is refused for an overlap just when it's to blame" (tunes: FewTunes, offered: Tune) {
  var board = Inn(inns.without_clashes(tunes), minimum: 1).board()
  (tune, in_use) = (offered.chime(), board.entries.map(entry => entry.chime))
  objection = board.offer(normal("new"), tune)
  if objection is some(:beginning | :too_close) { return }
  expect (objection == :overlap) == is_to_blame(tune, in_use)
}

test "a tie for the closest chime doesn't depend on the order of the entries" {
  entries = Inn(using(["C5 D5", "E5 - G5", "G5 - A5"])).board().entries
  expect entries[0].closest_among(each(entries, entries.reversed()))?.room.name == "R2"
}
