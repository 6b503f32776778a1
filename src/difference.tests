import ./samples { Tune }

fn rhythm_and_shape(first: Str, second: Str) -> (Int, Int) {
  (a, b) = (moves(chime.parse(first)), moves(chime.parse(second)))
  (in_aspect(:rhythm, a, b), in_aspect(:shape, a, b))
}

test "the same tune in another key is no different" {
  expect rhythm_and_shape("C5 E5 - G5", "D4 F#4 - A4") == (0, 0)
  expect rhythm_and_shape("C5", "G5") == (0, 0)
}

test "a gap counts once it's half as long again" {
  expect rhythm_and_shape("C5 C5", "C5 - C5") == (1, 0)
  expect rhythm_and_shape("C5 - C5", "C5 - - C5") == (1, 0)
  expect rhythm_and_shape("C5 - - C5", "C5 - - - C5") == (0, 0)
}

test "a change of direction counts for more than a change of size" {
  expect rhythm_and_shape("C5 D5", "C5 E5") == (0, 0)
  expect rhythm_and_shape("C5 E5", "C5 F5") == (0, 1)
  expect rhythm_and_shape("C5 C5", each("C5 D5", "C5 C4")) == (0, 1)
  expect rhythm_and_shape("C5 D5", each("C5 B4", "C5 C4")) == (0, 2)
}

test "an extra note at the front counts only once" {
  expect rhythm_and_shape("C5 G5 - - C5 G5 - - C5", "G5 - - C5 G5 - - C5 G5 - - C5") == (1, 1)
}

// Tries every way to line up the two lists.
fn slow_distance(a: [Int], b: [Int], cost: fn(Int, Int) -> Int) -> Int {
  if a.is_empty() or b.is_empty() { return a.size + b.size }
  dropped = 1 + min(slow_distance(a[1..], b, cost), slow_distance(a, b[1..], cost))
  min(dropped, cost(a[0], b[0]) + slow_distance(a[1..], b[1..], cost))
}

table model_motion(semitones: Int) -> Int {
  -119..=-5 => -2
  -4..=-1   => -1
  0         => 0
  1..=4     => 1
  else      => 2
}

fn model_gaps(tune: Tune) -> List<Int> { tune.rest.map(((wait, _)) => Int(wait) + 1) }

fn model_motions(tune: Tune) -> List<Int> {
  heights = [0, 4, 9]
  var last = tune.first, motions = List<Int>()
  for (_, bell) in tune.rest {
    motions.push(model_motion(heights[Int(bell)] - heights[Int(last)]))
    last = bell
  }

  motions
}

test "the difference matches a slow model, either way round" (a: Tune, b: Tune) {
  rhythm = slow_distance(model_gaps(a), model_gaps(b), (x, y) => Int(x != y and x * y != 12))
  shape = slow_distance(model_motions(a), model_motions(b), (x, y) => {
    if x * y < 0 { 2 } else { Int(x != y) }
  })

  expect between(a.chime(), b.chime()) == rhythm + shape
  expect between(b.chime(), a.chime()) == rhythm + shape
}
