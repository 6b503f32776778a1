part of overlap

proof fn strays_ignore_order(
  target: Chime,
  a: Chime,
  a_start: Int,
  b: Chime,
  b_start: Int,
  steps: Int,
) {
  claim strays_in(target, a, a_start, b, b_start, steps)
    == strays_in(target, b, b_start, a, a_start, steps)

  if steps > 0 {
    strays_ignore_order(target, a, a_start, b, b_start, steps - 1)
  }
}

// Alone, `a` has no more strays than with `b`, and just as many if `b` comes after the target.
proof fn partner_only_adds_strays(
  target: Chime,
  a: Chime,
  a_start: Int,
  b: Chime,
  b_start: Int,
  steps: Int,
) {
  claim strays_in(target, a, a_start, a, a_start, steps)
    <= strays_in(target, a, a_start, b, b_start, steps)
  claim strays_in(target, a, a_start, a, a_start, steps)
    == strays_in(target, a, a_start, b, target.steps.size, steps)

  if steps > 0 {
    partner_only_adds_strays(target, a, a_start, b, b_start, steps - 1)
  }
}

proof fn inside_or_joint(target: Chime, a: Chime, b: Chime) {
  claim never_needed(target, a, b) == (never_inside(target, a) and never_jointly(target, a, b))
  claim never_imitate(target, a, b)
    == (never_inside(target, a) and never_inside(target, b) and never_jointly(target, a, b))

  end = target.steps.size
  prove every a_start: Int, b_start: Int {
    if imitate_at(target, a, a_start, b, b_start) {
      (not strikes_all(target, a, a_start) or imitate_at(target, a, a_start, a, a_start))
        and (not strikes_all(target, b, b_start) or imitate_at(target, b, b_start, b, b_start))
    }
  } by {
    strays_ignore_order(target, a, a_start, b, b_start, end)

    // Whichever of the two strikes every note has no more strays by itself.
    partner_only_adds_strays(target, a, a_start, b, b_start, end)
    partner_only_adds_strays(target, b, b_start, a, a_start, end)
  }

  // If one of them does it alone, then so does the pair when the other comes too late to be heard.
  prove not strikes_all(target, b, end)
  prove every start: Int {
    if imitate_at(target, a, start, a, start) { imitate_at(target, a, start, b, end) }
  } by {
    // `b` adds no strays from there.
    partner_only_adds_strays(target, a, start, b, end, end)
  }

  prove every start: Int {
    if imitate_at(target, b, start, b, start) { imitate_at(target, a, end, b, start) }
  } by {
    strays_ignore_order(target, a, end, b, start, end)
    partner_only_adds_strays(target, b, start, a, end, end)
  }
}

// The two searches between them find every imitation, and tell whose notes it needs.
pub proof fn imitations_are_inside_or_joint() {
  claim every target: Chime, a: Chime, b: Chime {
    never_needed(target, a, b) == (never_inside(target, a) and never_jointly(target, a, b))
  } by {
    inside_or_joint(target, a, b)
  }

  claim every target: Chime, a: Chime, b: Chime {
    never_imitate(target, a, b)
      == (never_inside(target, a) and never_inside(target, b) and never_jointly(target, a, b))
  } by {
    // This is the other half of the same lemma.
    inside_or_joint(target, a, b)
  }
}

// A chime of one note is imitated by any tune that strikes its bell, while the other ring is later.
pub proof fn lone_note_is_imitated(target: Chime, a: Chime) {
  claim if target.steps.size == 1 and a.steps.has(target.steps[0]) {
    not never_needed(target, a, a)
  }

  if target.steps.size == 1 and a.steps.find(target.steps[0]) is some(step) {
    prove imitate_at(target, a, -step, a, 1) and not strikes_all(target, a, 1)
  }
}
