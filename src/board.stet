// The set of chimes that have been settled. The rules for the set are all enforced here, so the
// search for tunes may propose anything.
import ./chime { Chime }
import ./difference
import ./overlap
import ./plan { Minimum, Room }

pub data Entry { room: Room, chime: Chime }

pub fn Entry.is_new(self) -> Bool { @room.in_use is none }

// The chimes in use come first.
pub type Board { pub readonly minimum: Minimum, pub readonly entries: List<Entry> }

pub type Objection = beginning | too_close | overlap

// Two rooms whose chimes in use can't both be kept, since one is the beginning of the other.
pub data Clash { shorter: Text, longer: Text }

// Starts a board with the chimes that these rooms already have.
pub fn Board.new(rooms: [Room], minimum: Minimum) -> Board {
  var entries = List<Entry>()
  for room in rooms {
    in_use = room.in_use else continue
    for earlier in entries {
      if earlier.chime.is_beginning_of(in_use) {
        fail Clash { shorter: earlier.room.name, longer: room.name }
      }

      if in_use.is_beginning_of(earlier.chime) {
        fail Clash { shorter: room.name, longer: earlier.room.name }
      }
    }

    entries.push(Entry { room, chime: in_use })
  }

  Board { minimum, entries }
}

// Gives the room this chime, or else returns the reason not to.
pub fn Board.offer(edit self, room: Room, candidate: Chime) -> Objection? {
  require room.in_use is none

  if shares_beginning(@entries, candidate) { return :beginning }
  if is_too_close(@entries, candidate, @minimum) { return :too_close }
  if helps_imitate(@entries, candidate) or is_imitated(@entries, candidate) { return :overlap }
  @entries.push(Entry { room, chime: candidate })
  none
}

fn shares_beginning(entries: [Entry], candidate: Chime) -> Bool {
  entries.any(other => {
    other.chime.is_beginning_of(candidate) or candidate.is_beginning_of(other.chime)
  })
}

fn is_too_close(entries: [Entry], candidate: Chime, minimum: Minimum) -> Bool {
  entries.any(other => difference.between(candidate, other.chime) < minimum)
}

fn can_imitate(target: Chime, a: Chime, b: Chime) -> Bool {
  overlap.imitation(target, a, b) is not none
}

// A chime is paired with itself too, since an impatient guest rings twice.
fn is_imitated(entries: [Entry], candidate: Chime) -> Bool {
  for a in 0..entries.size {
    for b in 0..a + 1 {
      if can_imitate(candidate, entries[a].chime, entries[b].chime) { return true }
    }
  }

  false
}

// Without this, a later chime could spoil one that was safe when it was chosen.
fn helps_imitate(entries: [Entry], candidate: Chime) -> Bool {
  for target in 0..entries.size {
    if can_imitate(entries[target].chime, candidate, candidate) { return true }
    for partner in 0..entries.size {
      if partner == target { continue }
      if can_imitate(entries[target].chime, candidate, entries[partner].chime) { return true }
    }
  }

  false
}

// The entries in the order of the plan.
pub fn Board.in_room_order(self) -> List<Entry> { @entries.sorted_by(entry => entry.room.number) }

// Of these entries, the one whose chime is most like this one's, leaving this one aside.
pub fn Entry.closest_among(self, entries: [Entry]) -> Entry? {
  others = entries.filter(other => other.room.number != @room.number)
  others.min_by(other => difference.between(@chime, other.chime))
}
