part of overlap

proof fn strays_ignore_order(
  target: Chime,
  a: Chime,
  a_start: Int,
  b: Chime,
  b_start: Int,
  steps: Int,
) {
  claim strays_in(target, a, a_start, b, b_start, steps)
    == strays_in(target, b, b_start, a, a_start, steps)

  if steps > 0 {
    strays_ignore_order(target, a, a_start, b, b_start, steps - 1)
  }
}

proof fn joining_last_adds_no_strays(
  target: Chime,
  a: Chime,
  a_start: Int,
  b: Chime,
  b_start: Int,
  steps: Int,
) {
  claim strays_in(target, a, a_start, b, target.steps.size - 1, steps)
    <= strays_in(target, a, a_start, b, b_start, steps)

  if steps > 0 {
    joining_last_adds_no_strays(target, a, a_start, b, b_start, steps - 1)
  }
}
