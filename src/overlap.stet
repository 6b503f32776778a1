// Finds out whether two chimes that ring together could be taken for a third, the target.
//
// They imitate it if between them they strike each of its notes, on the same bell and at the same
// time, with few stray notes in between. What they play before and after doesn't matter, since a
// listener may catch only the middle.
//
// That happens in one of two ways. Either the target is heard inside one of them, whatever the
// other does, or they imitate it jointly, and each supplies a note that the other misses.
part proofs/overlap

import ./chime { Chime }
import ./pitch { Pitch }

// The step at which each of the two begins, counted from the target's first note.
pub data Timing { a_start: Int, b_start: Int }

// A longer tune is still recognized through more clutter.
const notes_per_stray = 3

// These spec functions define an imitation for the claims, apart from the code that looks for one.
spec fn bell_at(played: Chime, step: Int) -> Pitch? {
  if 0 <= step < played.steps.size { played.steps[step] } else { none }
}

spec fn strays_at(target: Chime, a: Chime, a_start: Int, b: Chime, b_start: Int, step: Int) -> Int {
  if step <= 0 or step >= target.steps.size - 1 { return 0 }
  (from_a, from_b) = (bell_at(a, step - a_start), bell_at(b, step - b_start))
  is_a_stray = from_a is not none and from_a != target.steps[step]
  is_b_stray = from_b is not none and from_b != target.steps[step]
  if is_a_stray and is_b_stray and from_a != from_b { 2 } else { Int(is_a_stray or is_b_stray) }
}

// The stray notes in the target's first `steps` steps.
spec fn strays_in(
  target: Chime,
  a: Chime,
  a_start: Int,
  b: Chime,
  b_start: Int,
  steps: Int,
) -> Int {
  if steps <= 0 { return 0 }
  strays_in(target, a, a_start, b, b_start, steps - 1)
    + strays_at(target, a, a_start, b, b_start, steps - 1)
}

pub spec fn imitate_at(target: Chime, a: Chime, a_start: Int, b: Chime, b_start: Int) -> Bool {
  has_every_note = every step in 0..target.steps.size {
    target.steps[step] is none
      or bell_at(a, step - a_start) == target.steps[step]
      or bell_at(b, step - b_start) == target.steps[step]
  }

  strays = strays_in(target, a, a_start, b, b_start, target.steps.size)
  has_every_note and 3 * strays <= target.steps.count(step => step is not none)
}

pub spec fn never_imitate(target: Chime, a: Chime, b: Chime) -> Bool {
  opaque
  every a_start: Int, b_start: Int { not imitate_at(target, a, a_start, b, b_start) }
}

pub spec fn strikes_all(target: Chime, played: Chime, start: Int) -> Bool {
  every step in 0..target.steps.size {
    target.steps[step] is none or bell_at(played, step - start) == target.steps[step]
  }
}

// Whenever the two imitate the target, `b` strikes all of its notes, so `a` supplies none.
pub spec fn never_needed(target: Chime, a: Chime, b: Chime) -> Bool {
  opaque
  every a_start: Int, b_start: Int {
    if imitate_at(target, a, a_start, b, b_start) { strikes_all(target, b, b_start) }
  }
}

// One ring is the same as two at once, since a bell that's struck twice at once sounds once.
pub spec fn never_inside(target: Chime, a: Chime) -> Bool {
  opaque
  every start: Int { not imitate_at(target, a, start, a, start) }
}

spec fn jointly_at(target: Chime, a: Chime, a_start: Int, b: Chime, b_start: Int) -> Bool {
  imitate_at(target, a, a_start, b, b_start)
    and not strikes_all(target, a, a_start)
    and not strikes_all(target, b, b_start)
}

pub spec fn never_jointly(target: Chime, a: Chime, b: Chime) -> Bool {
  opaque
  every a_start: Int, b_start: Int { not jointly_at(target, a, a_start, b, b_start) }
}

// Whether one ring of `a` imitates the target, with no help.
pub fn is_heard_inside(target: Chime, a: Chime) -> Bool {
  claim result != never_inside(target, a)

  for i in 0..a.steps.size {
    if a.steps[i] != target.steps[0] { continue }
    if sounds_like(target, a, a, Timing { a_start: -i, b_start: -i }) { return true }
  }

  false
}

// Returns a timing at which `a` and `b` imitate the target and both are needed, if there is one.
pub fn joint_imitation(target: Chime, a: Chime, b: Chime) -> Timing? {
  claim if result is some(found) { jointly_at(target, a, found.a_start, b, found.b_start) }
  claim (result is none) == never_jointly(target, a, b)
  claim (result is none) == never_jointly(target, b, a)

  prove every a_start: Int, b_start: Int {
    jointly_at(target, a, a_start, b, b_start) == jointly_at(target, b, b_start, a, a_start)
  }

  if led_by_first(target, a, b) is some(timing) { return timing }
  swapped = try led_by_first(target, b, a)
  Timing { a_start: swapped.b_start, b_start: swapped.a_start }
}

// Looks for a joint imitation in which `a` strikes the target's first note. Then `b` has to strike
// the first note that `a` misses, so only a few timings need to be tried.
fn led_by_first(target: Chime, a: Chime, b: Chime) -> Timing? {
  claim if result is some(found) { jointly_at(target, a, found.a_start, b, found.b_start) }
  claim if result is none {
    every a_start: Int, b_start: Int {
      if bell_at(a, -a_start) == target.steps[0] { not jointly_at(target, a, a_start, b, b_start) }
    }
  }

  for i in 0..a.steps.size {
    invariant every a_start: Int, b_start: Int {
      if -a_start < i and bell_at(a, -a_start) == target.steps[0] {
        not jointly_at(target, a, a_start, b, b_start)
      }
    }

    if a.steps[i] != target.steps[0] { continue }
    missed = first_missed(target, a, -i) else continue
    for j in 0..b.steps.size {
      invariant every b_start: Int {
        if missed - b_start < j { not jointly_at(target, a, -i, b, b_start) }
      }

      if b.steps[j] != target.steps[missed] { continue }
      timing = Timing { a_start: -i, b_start: missed - j }
      if sounds_like(target, a, b, timing) and first_missed(target, b, timing.b_start) is not none {
        return timing
      }
    }
  }

  none
}

// The step of the target's first note that `a` doesn't strike, if `a` begins at `start`.
pub fn first_missed(target: Chime, a: Chime, start: Int) -> Int? {
  claim (result is none) == strikes_all(target, a, start)
  claim if result is some(step) {
    0 <= step < target.steps.size
      and target.steps[step] is not none
      and bell_at(a, step - start) != target.steps[step]
  }

  for step, wanted in target.steps {
    if wanted is not none and a.struck_at(step - start) != wanted { return step }
  }

  none
}

fn sounds_like(target: Chime, a: Chime, b: Chime, timing: Timing) -> Bool {
  claim result == imitate_at(target, a, timing.a_start, b, timing.b_start)

  var strays = 0
  for step, wanted in target.steps {
    invariant strays == strays_in(target, a, timing.a_start, b, timing.b_start, step)

    from_a = a.struck_at(step - timing.a_start)
    from_b = b.struck_at(step - timing.b_start)
    if wanted is not none and from_a != wanted and from_b != wanted { return false }
    if 0 < step < target.steps.size - 1 {
      if from_a is not none and from_a != wanted { strays += 1 }

      // One bell that's struck twice at once is heard as one note.
      if from_b is not none and from_b != wanted and from_b != from_a { strays += 1 }
    }
  }

  strays <= target.note_count() / notes_per_stray
}
