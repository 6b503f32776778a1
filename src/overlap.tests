import ./mixing
import ./samples { Tune }

fn timing_of(target: Str, a: Str, b: Str) -> Timing? {
  joint_imitation(chime.parse(target), chime.parse(a), chime.parse(b))
}

test "two slow chimes interlock into a quick one" {
  expect timing_of("C5 E5 G5 A5", "C5 - G5", "E5 - A5") == Timing { a_start: 0, b_start: 1 }
  expect timing_of("C5 E5 G5 A5", "E5 - A5", "C5 - G5") == Timing { a_start: 1, b_start: 0 }
  expect timing_of("C5 E5 G5 A5", "C5 - - G5", "E5 - - A5") is none
}

test "the end of one chime runs into the start of another" {
  expect timing_of("C5 E5 G5 A5", "D5 D5 C5 E5", "G5 A5 D5 D5")
    == Timing { a_start: -2, b_start: 2 }
}

test "one stray note in three doesn't hide an imitation, but more do" {
  expect timing_of("C5 - E5 - G5", "C5 D5 E5", "G5 G5") is not none
  expect timing_of("C5 - E5 - G5", "C5 D5 E5", "A5 - - A5 G5") is none
  expect timing_of("C5 - E5", "C5 D5", "E5") is none
}

test "a stray note that both strike at once counts once" {
  expect timing_of("C5 - E5 - G5", "C5 D5 E5", "D5 - - G5") is not none
}

test "a chime that's hidden inside one other is imitated" {
  expect is_heard_inside(chime.parse("E5 G5 - C5"), chime.parse("A5 E5 G5 - C5 A5"))
}

test "a call that only rings alongside isn't part of a joint imitation" {
  (target, outer, bystander) = ("E5 G5 - C5", "A5 E5 G5 - C5 A5", each("D5 D5", "E5", "C5"))
  expect timing_of(target, outer, bystander) is none
  expect timing_of(target, bystander, outer) is none
}

test "a chime that's heard inside another has the usual allowance for strays" {
  target = chime.parse("E5 - C5 - G4")
  expect is_heard_inside(target, chime.parse("A5 E5 D5 C5 - G4 A5"))
  expect not is_heard_inside(target, chime.parse("A5 E5 D5 C5 D5 G4 A5"))
}

test "the search agrees with trying every timing" (tunes: (Tune, Tune, Tune)) {
  (target, a, b) = (tunes.0.chime(), tunes.1.chime(), tunes.2.chime())
  all = mixing.timings(target, a, b)
  is_inside = is_heard_inside(target, a) or is_heard_inside(target, b)
  found = joint_imitation(target, a, b)
  expect all.is_empty() == (not is_inside and found is none)
  expect is_heard_inside(target, a) == mixing.is_heard_in_one_ring(target, a)

  joint = all.filter(((a_start, b_start)) => {
    not mixing.is_heard(target, [(a, a_start)]) and not mixing.is_heard(target, [(b, b_start)])
  })

  if found is some(timing) {
    expect joint.has((timing.a_start, timing.b_start))
  } else {
    expect joint.is_empty()
  }
}
