// Measures how different two chimes sound. Few people can name a pitch, so the measure ignores the
// key, and looks only at the moves from each note to the next.
part proofs/difference

import ./chime { Chime }

// `gap` is in steps, and `interval` is in semitones, upward.
pub data Move { gap: Int, interval: Int }

pub type Aspect = rhythm | shape

// An interval of more than this many semitones is heard as a leap.
const widest_small_interval = 4

// The moves that end in a chime's first `end` steps. Each goes to a strike from the one before it.
spec fn moves_within(chime: Chime, end: Int) -> [Move] {
  claim every move in result { move.gap > 0 }

  if not (1 < end <= chime.steps.size) { return [] }
  earlier = moves_within(chime, end - 1)
  to = chime.steps[end - 1] else return earlier
  from_step = chime.steps[..end - 1].find_last_where(step => step is not none) else return earlier
  from = chime.steps[from_step] else return earlier
  earlier + [Move { gap: end - 1 - from_step, interval: to - from }]
}

pub fn moves(chime: Chime) -> List<Move> {
  claim result == moves_within(chime, chime.steps.size)

  notes = chime.notes()
  var found = List<Move>()
  for i in 1..notes.size {
    invariant found == moves_within(chime, notes[i - 1].step + 1)

    (from, to) = (notes[i - 1], notes[i])
    proof waits_add_no_move(chime, from.step + 1, to.step)
    found.push(Move { gap: to.step - from.step, interval: to.pitch - from.pitch })
  }

  found
}

// One gap has to be half as long again as the other before anyone would notice.
fn rhythm_points(a: Int, b: Int) -> Int {
  if 2 * max(a, b) >= 3 * min(a, b) { 1 } else { 0 }
}

fn is_leap(interval: Int) -> Bool { interval.abs() > widest_small_interval }

fn shape_points(a: Int, b: Int) -> Int {
  if a.sign() != b.sign() { return (a.sign() - b.sign()).abs() }
  if is_leap(a) == is_leap(b) { 0 } else { 1 }
}

fn points(aspect: Aspect, a: Move, b: Move) -> Int {
  match aspect {
    :rhythm => rhythm_points(a.gap, b.gap)
    :shape => shape_points(a.interval, b.interval)
  }
}

// These spec functions define the difference for the claims, apart from the code that measures it.
spec fn change_cost(aspect: Aspect, a: Move, b: Move) -> Int {
  if aspect is :rhythm { return Int(2 * a.gap >= 3 * b.gap or 2 * b.gap >= 3 * a.gap) }
  (low, high) = (min(a.interval, b.interval), max(a.interval, b.interval))
  if low < 0 < high { return 2 }
  Int(low < -4 <= high or low < 0 <= high or low <= 0 < high or low <= 4 < high)
}

// The cheapest way to turn the first `i` moves of `a` into the first `j` of `b`.
spec fn distance(aspect: Aspect, a: [Move], i: Int, b: [Move], j: Int) -> Int {
  decreases i + j
  claim if i >= 0 and j >= 0 { result >= 0 }

  if not (0 < i <= a.size and 0 < j <= b.size) { return i + j }
  dropped = 1 + min(distance(aspect, a, i - 1, b, j), distance(aspect, a, i, b, j - 1))
  min(dropped, distance(aspect, a, i - 1, b, j - 1) + change_cost(aspect, a[i - 1], b[j - 1]))
}

spec fn total(a: [Move], b: [Move]) -> Int {
  distance(:rhythm, a, a.size, b, b.size) + distance(:shape, a, a.size, b, b.size)
}

pub spec fn of_chimes(a: Chime, b: Chime) -> Int {
  opaque
  total(moves_within(a, a.steps.size), moves_within(b, b.steps.size))
}

// The edit distance: the fewest points that turn `a` into `b`, where adding or dropping a move
// costs one. Comparing them place by place would overrate a tune that's only shifted by a note.
pub fn in_aspect(aspect: Aspect, a: [Move], b: [Move]) -> Int {
  claim result == distance(aspect, a, a.size, b, b.size)

  var row = List.filled_by(b.size + 1, j => j)
  for i in 0..a.size {
    // The row holds the distance from the first `i` moves of `a` to each beginning of `b`.
    invariant every k in 0..row.size { row[k] == distance(aspect, a, i, b, k) }

    var diagonal = row[0]
    row[0] = i + 1
    for j in 0..b.size {
      invariant row.size == b.size + 1 and diagonal == distance(aspect, a, i, b, j)

      changed = diagonal + points(aspect, a[i], b[j])
      diagonal = row[j + 1]
      row[j + 1] = min(changed, min(row[j], row[j + 1]) + 1)
    }
  }

  row[b.size]
}

pub fn between_moves(a: [Move], b: [Move]) -> Int {
  claim result == total(a, b) and result == total(b, a)

  proof distance_is_mutual(:rhythm, a, a.size, b, b.size)
  in_aspect(:rhythm, a, b) + in_aspect(:shape, a, b)
}

pub fn between(a: Chime, b: Chime) -> Int {
  claim result == of_chimes(a, b) and result == of_chimes(b, a)

  between_moves(moves(a), moves(b))
}

// Staff who can't name a pitch would confuse a tune with itself in another key, so such a pair has
// to fall short of every minimum.
pub proof fn another_key_is_no_different(a: Chime, b: Chime, semitones: Int) {
  require a.steps.size == b.steps.size
  require every step in 0..a.steps.size {
    if a.steps[step] is some(bell) {
      b.steps[step] == bell + semitones
    } else {
      b.steps[step] is none
    }
  }

  claim of_chimes(a, b) == 0

  same_moves_in_another_key(a, b, semitones, a.steps.size)
  found = moves_within(a, a.steps.size)
  same_moves_cost_nothing(:rhythm, found, found.size)
  same_moves_cost_nothing(:shape, found, found.size)
}
