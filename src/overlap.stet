// Finds out whether two chimes that ring together could be taken for a third, the target.
//
// They imitate it if between them they strike each of its notes, on the same bell and at the same
// time, with few stray notes in between. What they play before and after doesn't matter, since a
// listener may catch only the middle.
import ./chime { Chime }

// The step at which each of the two begins, counted from the target's first note.
pub data Timing { a_start: Int, b_start: Int }

// A longer tune is still recognized through more clutter.
const notes_per_stray = 3

// Returns a timing at which `a` and `b` imitate the target, or none if there isn't one.
pub fn imitation(target: Chime, a: Chime, b: Chime) -> Timing? {
  if led_by_first(target, a, b) is some(timing) { return timing }
  swapped = try led_by_first(target, b, a)
  Timing { a_start: swapped.b_start, b_start: swapped.a_start }
}

// Looks for an imitation in which `a` strikes the target's first note. Then `b` has to strike the
// first note that `a` misses, so only a few timings need to be tried.
fn led_by_first(target: Chime, a: Chime, b: Chime) -> Timing? {
  for i in 0..a.steps.size {
    if a.steps[i] != target.steps[0] { continue }
    if first_missed(target, a, -i) is some(missed) {
      for j in 0..b.steps.size {
        if b.steps[j] != target.steps[missed] { continue }
        timing = Timing { a_start: -i, b_start: missed - j }
        if sounds_like(target, a, b, timing) { return timing }
      }
    } else {
      // `a` has all the notes by itself, so `b` does least harm by joining at the last moment.
      timing = Timing { a_start: -i, b_start: target.steps.size - 1 }
      if sounds_like(target, a, b, timing) { return timing }
    }
  }

  none
}

fn first_missed(target: Chime, a: Chime, start: Int) -> Int? {
  for step, wanted in target.steps {
    if wanted is not none and a.struck_at(step - start) != wanted { return step }
  }

  none
}

fn sounds_like(target: Chime, a: Chime, b: Chime, timing: Timing) -> Bool {
  var strays = 0
  for step, wanted in target.steps {
    from_a = a.struck_at(step - timing.a_start)
    from_b = b.struck_at(step - timing.b_start)
    if wanted is not none and from_a != wanted and from_b != wanted { return false }
    if 0 < step < target.steps.size - 1 {
      if from_a is not none and from_a != wanted { strays += 1 }

      // One bell that's struck twice at once is heard as one note.
      if from_b is not none and from_b != wanted and from_b != from_a { strays += 1 }
    }
  }

  strays <= target.note_count() / notes_per_stray
}
