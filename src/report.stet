// What the innkeeper is told: each open room's chime, how near it comes to another, any doubts
// about the chimes in use, the rooms that are left without one, and those that are closed.
part proofs/report

import unicode
import ./board { Board, Entry }
import ./compose { Composition, LeftOut, Tally }
import ./difference
import ./overlap

// Each of these rooms has a line of its own.
spec fn names_each(lines: [u8], left_out: [LeftOut]) -> Bool {
  every left in left_out {
    lines.contains("  " + left.room.name + " (" + left.room.urgency.name + ")\n")
  }
}

pub fn text(composition: Composition, step_ms: Int) -> Text {
  claim names_each(result, composition.left_out)

  open = composition.board.open_entries()
  sections = [
    chime_table(open),
    warnings(open, composition.board.minimum, step_ms),
    left_out_list(composition.left_out),
    closed_list(composition.board),
  ]
  sections.filter(section => not section.is_empty()).join("\n")
}

fn chime_table(entries: [Entry]) -> Text {
  if entries.is_empty() { return "" }
  var rows: List<List<Text>> = [["Room", "Urgency", "Status", "Chime", "Most like", "Difference"]]
  for entry in entries {
    status = if entry.room.is_replaced {
      "replaced"
    } else if entry.is_new() {
      "new"
    } else {
      "kept"
    }

    var row: List<Text> = [entry.room.name, entry.room.urgency.name, status, entry.chime.notation()]
    if entry.closest_among(entries) is some(other) {
      row.append([other.room.name, difference_text(entry, other)])
    }

    rows.push(row)
  }

  unicode.format_table(rows, [])
}

fn difference_text(entry: Entry, other: Entry) -> Text {
  (a, b) = (difference.moves(entry.chime), difference.moves(other.chime))
  (rhythm, shape) = (difference.in_aspect(:rhythm, a, b), difference.in_aspect(:shape, a, b))
  "{rhythm + shape} (rhythm {rhythm}, shape {shape})"
}

// Only chimes in use can fall short, since the board refuses a new one that would.
fn warnings(entries: [Entry], minimum: Int, step_ms: Int) -> Text {
  kept = entries.filter(entry => not entry.is_new())
  var lines = ""
  for index, entry in kept {
    for later in kept[index + 1..] {
      if difference.between(entry.chime, later.chime) >= minimum { continue }
      lines += "  {entry.room.name} and {later.room.name} differ by only "
      lines += "{difference_text(entry, later)}.\n"
    }

    others = kept.filter(other => other.room.number != entry.room.number)
    enclosing = others.first_where(other => overlap.is_heard_inside(entry.chime, other.chime))
    if enclosing is some(outer) {
      lines += "  {entry.room.name} can be heard inside {outer.room.name}.\n"
    } else if first_imitation(entry, others, step_ms) is some(how) {
      lines += "  {entry.room.name} can be imitated if {how}.\n"
    }
  }

  if lines.is_empty() {
    ""
  } else {
    "These chimes in use were kept, but may be mistaken:\n{lines}"
  }
}

fn first_imitation(target: Entry, others: [Entry], step_ms: Int) -> Text? {
  for index, a in others {
    for b in others[index..] {
      timing = overlap.joint_imitation(target.chime, a.chime, b.chime) else continue
      delay_ms = (timing.b_start - timing.a_start) * step_ms
      (first, second) = if delay_ms >= 0 { (a.room, b.room) } else { (b.room, a.room) }
      return if a.room.number == b.room.number {
        "{first.name} rings twice, {delay_ms.abs()} ms apart"
      } else {
        "{second.name} rings {delay_ms.abs()} ms after {first.name}"
      }
    }
  }

  none
}

fn left_out_list(left_out: [LeftOut]) -> Text {
  claim names_each(result, left_out) and result.is_empty() == left_out.is_empty()

  if left_out.is_empty() { return "" }
  var lines = "Left without a chime:\n"
  groups = left_out.chunks_by(left => left.room.urgency)
  for done, same_urgency in groups {
    invariant every group in groups[..done] { names_each(lines, group) }

    lines += group_text(same_urgency)
  }

  proof each_is_in_a_group(left_out)
  lines + "More bells, a lower minimum difference or another --seed may help.\n"
}

// Rooms of one urgency share their candidates, and so their tally.
fn group_text(same_urgency: [LeftOut]) -> Text {
  claim names_each(result, same_urgency)

  var lines = ""
  for done, left in same_urgency {
    invariant names_each(lines, same_urgency[..done])

    lines += "  {left.room.name} ({left.room.urgency.name})\n"
  }

  lines + "    {tally_text(same_urgency[0].tally)}\n"
}

fn tally_text(tally: Tally) -> Text {
  tried = if tally.is_complete { "all" } else { "a sample of" }
  reasons: List<Text> = [
    "{tally.too_close.with_commas()} too like another chime",
    "{tally.overlap.with_commas()} unsafe in an overlap",
    "{tally.beginning.with_commas()} sharing a beginning",
  ]
  "Tried {tried} {tally.tried.with_commas()} tunes at that pace: {reasons.join(", ")}."
}

fn closed_list(board: Board) -> Text {
  closed = board.in_room_order().filter(entry => entry.room.is_closed)
  if closed.is_empty() { return "" }
  "Closed: {closed.map(entry => entry.room.name).join(", ")}\n"
}
