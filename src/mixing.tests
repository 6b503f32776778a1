// A slow, plain model of an imitation, which mixes the calls and tries every timing.
import ./chime { Chime }

// Listens for the target at step 0. Each call is a chime and the step at which it begins.
pub fn is_heard(target: Chime, calls: [(Chime, Int)]) -> Bool {
  var mix = Set<(Int, Int)>()
  for (played, start) in calls {
    for note in played.notes() { mix.add((note.step + start, note.pitch)) }
  }

  wanted: List<(Int, Int)> = target.notes().map(note => (note.step, Int(note.pitch)))
  strays = mix.count(heard => 0 < heard.0 < target.steps.size - 1 and not wanted.has(heard))
  wanted.all(note => mix.has(note)) and 3 * strays <= wanted.size
}

pub fn is_heard_in_one_ring(target: Chime, played: Chime) -> Bool {
  for start in -played.steps.size..=target.steps.size {
    if is_heard(target, [(played, start)]) { return true }
  }

  false
}

// The steps at which `a` and `b` can begin so that the target is heard.
pub fn timings(target: Chime, a: Chime, b: Chime) -> List<(Int, Int)> {
  var found = List<(Int, Int)>()
  for a_start in -a.steps.size..=target.steps.size {
    for b_start in -b.steps.size..=target.steps.size {
      if is_heard(target, [(a, a_start), (b, b_start)]) { found.push((a_start, b_start)) }
    }
  }

  found
}
