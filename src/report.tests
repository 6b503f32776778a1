import ./inns { Closings, Inn, calm, urgent }
import ./mixing
import ./plan
import ./samples { FewTunes }

// Each warning of an imitation that would be right for this room, at a step of 100 ms.
fn right_warnings(target: Entry, others: [Entry]) -> List<Text> {
  if others.first_where(a => mixing.is_heard_in_one_ring(target.chime, a.chime)) is some(outer) {
    return ["  {target.room.name} can be heard inside {outer.room.name}."]
  }

  var right = List<Text>()
  for a in others {
    for b in others {
      for (a_start, b_start) in mixing.timings(target.chime, a.chime, b.chime) {
        if b_start < a_start { continue }
        delay = "{(b_start - a_start) * 100} ms"
        how = if a == b { "twice, {delay} apart" } else { "{delay} after {a.room.name}" }
        right.push("  {target.room.name} can be imitated if {b.room.name} rings {how}.")
      }
    }
  }

  right
}

test "each chime that can be imitated gets one warning, which is right" (tunes: FewTunes) {
  kept = Inn(inns.without_clashes(tunes), minimum: 1).board()
  text = warnings(kept.entries, kept.minimum, 100)
  for entry in kept.entries {
    right = right_warnings(entry, kept.entries.filter(other => other != entry))
    given = text.lines().filter(line => line.starts_with("  {entry.room.name} can be "))
    expect given.size == Int(not right.is_empty())
    for line in given { expect right.has(line) }
  }
}

test "a search that was only a sample says so, even if no room has a chime" {
  room = calm("Attic")
  tally = Tally { tried: 6000, is_complete: false, beginning: 1000, too_close: 2000, overlap: 3000 }
  expect text(Composition { board: Board([], 1), left_out: [LeftOut { room, tally }] }, 180) == """
    Left without a chime:
      Attic (calm)
        Tried a sample of 6,000 tunes at that pace: 2,000 too like another chime, 3,000 unsafe in an overlap, 1,000 sharing a beginning.
    More bells, a lower minimum difference or another --seed may help.

    """
}

fn report_on(rooms: [plan.Room]) -> Text {
  text(Composition { board: Inn(rooms).board(), left_out: [] }, 100)
}

test "closed rooms are listed last, and the rest is as if they weren't there" (
  tunes: FewTunes,
  closings: Closings,
) {
  rooms = inns.without_clashes(tunes, closings)
  open = rooms.filter(room => not room.is_closed)
  if open.is_empty() { return }  // Such a run is refused.
  names = rooms.filter(room => room.is_closed).map(room => room.name)
  ending = if names.is_empty() { "" } else { "\nClosed: {names.join(", ")}\n" }
  expect report_on(rooms) == report_on(open) + ending
}

test "there's no warning of an imitation that needs a closed room" {
  rooms = [urgent("Quick", "C5 E5 G5 A5"), calm("High", "E5 - A5"), calm("Low", "C5 - G5")]
  inn = Inn(rooms).plan()
  expect report_on(inn.rooms).contains("Quick can be imitated")
  expect not report_on(inn.closing([each("Quick", "High", "Low")]).rooms).contains("imitated")
}
