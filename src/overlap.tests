import ./samples { Tune }

fn timing_of(target: Str, a: Str, b: Str) -> Timing? {
  imitation(chime.parse(target), chime.parse(a), chime.parse(b))
}

test "two slow chimes interlock into a quick one" {
  expect timing_of("C5 E5 G5 A5", "C5 - G5", "E5 - A5") == Timing { a_start: 0, b_start: 1 }
  expect timing_of("C5 E5 G5 A5", "E5 - A5", "C5 - G5") == Timing { a_start: 1, b_start: 0 }
  expect timing_of("C5 E5 G5 A5", "C5 - - G5", "E5 - - A5") is none
}

test "the end of one chime runs into the start of another" {
  expect timing_of("C5 E5 G5 A5", "D5 D5 C5 E5", "G5 A5 D5 D5")
    == Timing { a_start: -2, b_start: 2 }
}

test "one stray note in three doesn't hide an imitation, but more do" {
  expect timing_of("C5 - E5 - G5", "C5 D5 E5", "G5 G5") is not none
  expect timing_of("C5 - E5 - G5", "C5 D5 E5", "A5 - - A5 G5") is none
  expect timing_of("C5 - E5", "C5 D5", "E5") is none
}

test "a stray note that both strike at once counts once" {
  expect timing_of("C5 - E5 - G5", "C5 D5 E5", "D5 - - G5") is not none
}

test "a chime that's hidden inside one other is imitated" {
  expect timing_of("E5 G5 - C5", "A5 E5 G5 - C5 A5", "D5 D5") == Timing { a_start: -1, b_start: 3 }
}

// Mixes the two chimes, and listens for the target at step 0.
fn is_heard(target: Chime, a: Chime, b: Chime, timing: Timing) -> Bool {
  var mix = Set<(Int, Int)>()
  for note in a.notes() { mix.add((note.step + timing.a_start, note.pitch)) }
  for note in b.notes() { mix.add((note.step + timing.b_start, note.pitch)) }
  wanted: List<(Int, Int)> = target.notes().map(note => (note.step, Int(note.pitch)))
  strays = mix.count(heard => 0 < heard.0 < target.steps.size - 1 and not wanted.has(heard))
  wanted.all(note => mix.has(note)) and 3 * strays <= wanted.size
}

test "the search agrees with trying every timing" (tunes: (Tune, Tune, Tune)) {
  (target, a, b) = (tunes.0.chime(), tunes.1.chime(), tunes.2.chime())
  if imitation(target, a, b) is some(timing) {
    expect is_heard(target, a, b, timing)
    return
  }

  for a_start in -a.steps.size..=target.steps.size {
    for b_start in -b.steps.size..=target.steps.size {
      expect not is_heard(target, a, b, Timing { a_start, b_start })
    }
  }
}
