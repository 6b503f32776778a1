part of candidates

proof fn gaps_span_the_tune(steps: [Pitch?]) {
  decreases steps.size
  require steps.size > 0 and steps[0] is not none and steps[steps.size - 1] is not none
  claim gaps_in(steps).sum() == steps.size - 1
  claim gaps_in(steps).size == steps.count(step => step is not none) - 1

  if steps[..steps.size - 1].find_last_where(step => step is not none) is some(before) {
    gaps_span_the_tune(steps[..before + 1])
    prove steps == steps[..before + 1] + steps[before + 1..steps.size - 1] + [steps[steps.size - 1]]
    prove steps[before + 1..steps.size - 1].count(step => step is not none) == 0
  }
}
