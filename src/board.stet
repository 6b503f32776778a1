// The set of chimes that have been settled. The rules for the set are all enforced here, so the
// search for tunes may propose anything.
import ./chime { Chime }
import ./difference
import ./overlap
import ./plan { Minimum, Room }

pub data Entry { room: Room, chime: Chime }

pub fn Entry.is_new(self) -> Bool { @room.in_use is none }

// The chimes in use come first. A retired chime has no entry, since it no longer rings. A closed
// room's has one, since it will ring again.
pub type Board {
  pub readonly minimum: Minimum,
  pub readonly entries: List<Entry>,
  pub readonly retired: List<Chime>,
}
  // A chime in use stays note for note as it was.
  claim every entry in @entries { entry.is_new() or entry.room.in_use == entry.chime }

  // No chime is the beginning of another.
  claim every i, a in @entries {
    every j, b in @entries { i == j or not a.chime.steps.is_prefix_of(b.chime.steps) }
  }

  // Every new chime meets the minimum difference from all the rest.
  claim every i, a in @entries {
    every j, b in @entries {
      if i != j and a.is_new() { difference.of_chimes(a.chime, b.chime) >= @minimum }
    }
  }

  // No new chime could be taken for a retired one, which staff still remember.
  claim every entry in @entries {
    every remembered in @retired {
      if entry.is_new() {
        difference.of_chimes(entry.chime, remembered) >= @minimum
          and not entry.chime.steps.is_prefix_of(remembered.steps)
          and not remembered.steps.is_prefix_of(entry.chime.steps)
      }
    }
  }

  // No two calls imitate a new chime, at any timing.
  claim every i, target in @entries {
    every j, a in @entries {
      every k, b in @entries {
        if i != j and i != k and target.is_new() {
          overlap.never_imitate(target.chime, a.chime, b.chime)
        }
      }
    }
  }

  // No new chime supplies a missing note to an imitation of another room, at any timing.
  claim every i, target in @entries {
    every j, a in @entries {
      every k, b in @entries {
        if i != j and i != k and a.is_new() { overlap.never_needed(target.chime, a.chime, b.chime) }
      }
    }
  }

pub type Objection = beginning | too_close | overlap

// Two rooms whose chimes in use can't both be kept, since one is the beginning of the other.
pub data Clash { shorter: Text, longer: Text }

// They're two of these rooms, and the chime of the one really is the beginning of the other's.
pub spec fn is_real_clash(rooms: [Room], clash: Clash) -> Bool {
  any i, a in rooms {
    any j, b in rooms {
      i != j
        and a.name == clash.shorter
        and b.name == clash.longer
        and a.in_use is some(shorter)
        and b.in_use is some(longer)
        and shorter.steps.is_prefix_of(longer.steps)
    }
  }
}

// Starts a board with the chimes that these rooms already have.
pub fn Board.new(rooms: [Room], minimum: Minimum, retired: [Chime] = []) -> Board {
  claim if succeeds { result.minimum == minimum and result.retired == retired }
  claim if succeeds {
    result.entries.map(entry => entry.room) == rooms.filter(room => room.in_use is not none)
  }

  // A plan is only refused for a real clash, and the two rooms are named.
  claim if fails clash { is_real_clash(rooms, clash) }

  var entries = List<Entry>()
  for at, room in rooms {
    invariant every entry in entries {
      entry.room.in_use == entry.chime and rooms[..at].has(entry.room)
    }

    in_use = room.in_use else continue
    for earlier in entries {
      if earlier.chime.is_beginning_of(in_use) {
        fail Clash { shorter: earlier.room.name, longer: room.name }
      }

      if in_use.is_beginning_of(earlier.chime) {
        fail Clash { shorter: room.name, longer: earlier.room.name }
      }
    }

    entries.push(Entry { room, chime: in_use })
  }

  Board { minimum, entries, retired }
}

// The tune isn't the beginning of any chime, and none is the beginning of it.
spec fn begins_apart(entries: [Entry], retired: [Chime], tune: Chime) -> Bool {
  every other in entries { neither_begins(tune, other.chime) }
    and every other in retired { neither_begins(tune, other) }
}

spec fn neither_begins(a: Chime, b: Chime) -> Bool {
  not a.steps.is_prefix_of(b.steps) and not b.steps.is_prefix_of(a.steps)
}

spec fn meets_minimum(entries: [Entry], retired: [Chime], tune: Chime, minimum: Int) -> Bool {
  every other in entries { difference.of_chimes(tune, other.chime) >= minimum }
    and every other in retired { difference.of_chimes(tune, other) >= minimum }
}

// No two calls imitate the tune, and none of its notes is needed to imitate another room.
spec fn is_blameless(entries: [Entry], tune: Chime) -> Bool {
  is_distinct = every a in entries {
    every b in entries { overlap.never_imitate(tune, a.chime, b.chime) }
  }

  is_distinct and every i, target in entries {
    overlap.never_needed(target.chime, tune, tune) and every j, other in entries {
      i == j or overlap.never_needed(target.chime, tune, other.chime)
    }
  }
}

// The tune could join these chimes without breaking any rule.
pub spec fn is_acceptable(entries: [Entry], retired: [Chime], tune: Chime, minimum: Int) -> Bool {
  opaque
  begins_apart(entries, retired, tune)
    and meets_minimum(entries, retired, tune, minimum)
    and is_blameless(entries, tune)
}

// More chimes never make a tune acceptable, so one that's refused needn't be offered again.
pub proof fn refusals_stand(earlier: [Entry], later: [Entry], retired: [Chime], minimum: Int) {
  require earlier.is_prefix_of(later)
  claim every tune: Chime {
    if is_acceptable(later, retired, tune, minimum) {
      is_acceptable(earlier, retired, tune, minimum)
    }
  }
}

// A tune can't strike a bell that's a whole chime, since that chime would be heard inside it.
pub proof fn lone_bells_are_refused(entries: [Entry], retired: [Chime], minimum: Int) {
  claim every tune: Chime {
    every entry in entries {
      if entry.chime.steps.size == 1 and tune.steps.has(entry.chime.steps[0]) {
        not is_acceptable(entries, retired, tune, minimum)
      }
    }
  } by {
    overlap.lone_note_is_imitated(entry.chime, tune)
  }
}

// Gives the room this chime, or else returns the reason not to.
pub fn Board.offer(edit self, room: Room, candidate: Chime) -> Objection? {
  require room.in_use is none
  claim @minimum == old @minimum and @retired == old @retired
  claim @entries
    == if result is none { old @entries + [Entry { room, chime: candidate }] } else { old @entries }

  // A tune is accepted whenever it can be, and the reason for a refusal is a true one.
  claim (result is none) == is_acceptable(old @entries, @retired, candidate, @minimum)
  claim if result == :beginning { not begins_apart(old @entries, @retired, candidate) }
  claim if result == :too_close {
    not meets_minimum(old @entries, @retired, candidate, @minimum)
  }

  // Once it has been offered, no other room can have it.
  claim not is_acceptable(@entries, @retired, candidate, @minimum)

  // A tune is never refused for an overlap that would be just as misleading without it.
  claim if result == :overlap { not is_blameless(old @entries, candidate) }

  proof overlap.imitations_are_inside_or_joint()
  if shares_beginning(@entries, @retired, candidate) { return :beginning }
  if is_too_close(@entries, @retired, candidate, @minimum) { return :too_close }
  if helps_imitate(@entries, candidate) or is_imitated(@entries, candidate) { return :overlap }
  @entries.push(Entry { room, chime: candidate })
  none
}

fn shares_beginning(entries: [Entry], retired: [Chime], candidate: Chime) -> Bool {
  claim result != begins_apart(entries, retired, candidate)

  entries.any(other => either_begins(candidate, other.chime))
    or retired.any(other => either_begins(candidate, other))
}

fn either_begins(a: Chime, b: Chime) -> Bool { a.is_beginning_of(b) or b.is_beginning_of(a) }

fn is_too_close(entries: [Entry], retired: [Chime], candidate: Chime, minimum: Minimum) -> Bool {
  claim result != meets_minimum(entries, retired, candidate, minimum)

  entries.any(other => difference.between(candidate, other.chime) < minimum)
    or retired.any(other => difference.between(candidate, other) < minimum)
}

fn imitate_jointly(target: Chime, a: Chime, b: Chime) -> Bool {
  claim result != overlap.never_jointly(target, a, b)
  claim result != overlap.never_jointly(target, b, a)

  overlap.joint_imitation(target, a, b) is not none
}

// A chime is paired with itself too, since an impatient guest rings twice.
fn is_imitated(entries: [Entry], candidate: Chime) -> Bool {
  claim result != every a in entries {
    overlap.never_inside(candidate, a.chime)
      and every b in entries { overlap.never_jointly(candidate, a.chime, b.chime) }
  }

  for a in 0..entries.size {
    if overlap.is_heard_inside(candidate, entries[a].chime) { return true }
    for b in 0..a + 1 {
      invariant every j in 0..b {
        overlap.never_jointly(candidate, entries[a].chime, entries[j].chime)
          and overlap.never_jointly(candidate, entries[j].chime, entries[a].chime)
      }

      if imitate_jointly(candidate, entries[a].chime, entries[b].chime) { return true }
    }
  }

  false
}

// Without this, a later chime could spoil one that was safe when it was chosen. The candidate isn't
// to blame for a target that's heard inside its partner.
fn helps_imitate(entries: [Entry], candidate: Chime) -> Bool {
  claim result != every i, target in entries {
    overlap.never_inside(target.chime, candidate)
      and overlap.never_jointly(target.chime, candidate, candidate)
      and every j, other in entries {
        if i != j {
          overlap.never_jointly(target.chime, candidate, other.chime)
            and overlap.never_jointly(target.chime, other.chime, candidate)
        }
      }
  }

  for target in 0..entries.size {
    if overlap.is_heard_inside(entries[target].chime, candidate) { return true }
    if imitate_jointly(entries[target].chime, candidate, candidate) { return true }
    for partner in 0..entries.size {
      if partner == target { continue }
      if imitate_jointly(entries[target].chime, candidate, entries[partner].chime) { return true }
    }
  }

  false
}

// The entries in the order of the plan.
pub fn Board.in_room_order(self) -> List<Entry> {
  claim is_permutation(result, @entries)

  @entries.sorted_by(entry => entry.room.number)
}

spec fn have_own_numbers(entries: [Entry]) -> Bool {
  every j, entry in entries {
    every i in 0..j { entries[i].room.number != entry.room.number }
  }
}

// The entries that the staff have to know, in the order of the plan.
pub fn Board.open_entries(self) -> List<Entry> {
  claim every entry in result { @entries.has(entry) and not entry.room.is_closed }
  claim every entry in @entries { entry.room.is_closed or result.has(entry) }
  claim if have_own_numbers(@entries) { have_own_numbers(result) }

  @in_room_order().filter(entry => not entry.room.is_closed)
}

// Of these entries, the one whose chime is most like this one's, leaving this one aside. A tie
// goes to the room that's first in the plan.
pub fn Entry.closest_among(self, entries: [Entry]) -> Entry? {
  claim if result is some(other) { entries.has(other) and other.room.number != @room.number }

  others = entries.filter(other => other.room.number != @room.number)
  others.min_by(other => (difference.between(@chime, other.chime), other.room.number))
}
