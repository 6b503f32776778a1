// Measures how different two chimes sound. Few people can name a pitch, so the measure ignores the
// key, and looks only at the moves from each note to the next.
part proofs/difference

import ./chime { Chime }

// `gap` is in steps, and `interval` is in semitones, upward.
pub data Move { gap: Int, interval: Int }

pub type Aspect = rhythm | shape

// An interval of more than this many semitones is heard as a leap.
const widest_small_interval = 4

pub fn moves(chime: Chime) -> List<Move> {
  notes = chime.notes()
  var found = List<Move>()
  for i in 1..notes.size {
    (from, to) = (notes[i - 1], notes[i])
    found.push(Move { gap: to.step - from.step, interval: to.pitch - from.pitch })
  }

  found
}

// One gap has to be half as long again as the other before anyone would notice.
fn rhythm_points(a: Int, b: Int) -> Int {
  if 2 * max(a, b) >= 3 * min(a, b) { 1 } else { 0 }
}

fn is_leap(interval: Int) -> Bool { interval.abs() > widest_small_interval }

fn shape_points(a: Int, b: Int) -> Int {
  if a.sign() != b.sign() { return (a.sign() - b.sign()).abs() }
  if is_leap(a) == is_leap(b) { 0 } else { 1 }
}

fn points(aspect: Aspect, a: Move, b: Move) -> Int {
  match aspect {
    :rhythm => rhythm_points(a.gap, b.gap)
    :shape => shape_points(a.interval, b.interval)
  }
}

// These spec functions define the difference for the claims, apart from the code that measures it.
spec fn change_cost(aspect: Aspect, a: Move, b: Move) -> Int {
  if aspect is :rhythm { return Int(2 * a.gap >= 3 * b.gap or 2 * b.gap >= 3 * a.gap) }
  (low, high) = (min(a.interval, b.interval), max(a.interval, b.interval))
  if low < 0 < high { return 2 }
  Int(low < -4 <= high or low < 0 <= high or low <= 0 < high or low <= 4 < high)
}

// The cheapest way to turn the first `i` moves of `a` into the first `j` of `b`.
spec fn distance(aspect: Aspect, a: [Move], i: Int, b: [Move], j: Int) -> Int {
  decreases i + j

  if not (0 < i <= a.size and 0 < j <= b.size) { return i + j }
  dropped = 1 + min(distance(aspect, a, i - 1, b, j), distance(aspect, a, i, b, j - 1))
  min(dropped, distance(aspect, a, i - 1, b, j - 1) + change_cost(aspect, a[i - 1], b[j - 1]))
}

pub spec fn total(a: [Move], b: [Move]) -> Int {
  distance(:rhythm, a, a.size, b, b.size) + distance(:shape, a, a.size, b, b.size)
}

// The edit distance: the fewest points that turn `a` into `b`, where adding or dropping a move
// costs one. Comparing them place by place would overrate a tune that's only shifted by a note.
pub fn in_aspect(aspect: Aspect, a: [Move], b: [Move]) -> Int {
  claim result == distance(aspect, a, a.size, b, b.size)

  var row = List.filled_by(b.size + 1, j => j)
  for i in 0..a.size {
    // The row holds the distance from the first `i` moves of `a` to each beginning of `b`.
    invariant every k in 0..row.size { row[k] == distance(aspect, a, i, b, k) }

    var diagonal = row[0]
    row[0] = i + 1
    for j in 0..b.size {
      invariant row.size == b.size + 1 and diagonal == distance(aspect, a, i, b, j)

      changed = diagonal + points(aspect, a[i], b[j])
      diagonal = row[j + 1]
      row[j + 1] = min(changed, min(row[j], row[j + 1]) + 1)
    }
  }

  row[b.size]
}

pub fn between_moves(a: [Move], b: [Move]) -> Int {
  claim result == total(a, b) and result == total(b, a)

  proof distance_is_mutual(:rhythm, a, a.size, b, b.size)
  in_aspect(:rhythm, a, b) + in_aspect(:shape, a, b)
}

pub fn between(a: Chime, b: Chime) -> Int { between_moves(moves(a), moves(b)) }
