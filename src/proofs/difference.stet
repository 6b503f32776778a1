part of difference

proof fn distance_is_mutual(aspect: Aspect, a: [Move], i: Int, b: [Move], j: Int) {
  decreases i + j
  claim distance(aspect, a, i, b, j) == distance(aspect, b, j, a, i)

  if 0 < i <= a.size and 0 < j <= b.size {
    distance_is_mutual(aspect, a, i - 1, b, j)
    distance_is_mutual(aspect, a, i, b, j - 1)
    distance_is_mutual(aspect, a, i - 1, b, j - 1)
  }
}

proof fn waits_add_no_move(chime: Chime, start: Int, end: Int) {
  require 1 <= start <= end <= chime.steps.size
  require every step in start..end { chime.steps[step] is none }
  claim moves_within(chime, end) == moves_within(chime, start)

  if start < end { waits_add_no_move(chime, start, end - 1) }
}

proof fn same_moves_in_another_key(a: Chime, b: Chime, semitones: Int, end: Int) {
  require a.steps.size == b.steps.size
  require every step in 0..a.steps.size {
    if a.steps[step] is some(bell) {
      b.steps[step] == bell + semitones
    } else {
      b.steps[step] is none
    }
  }

  claim moves_within(a, end) == moves_within(b, end)

  if end > 1 { same_moves_in_another_key(a, b, semitones, end - 1) }
}

proof fn same_moves_cost_nothing(aspect: Aspect, found: [Move], count: Int) {
  require 0 <= count <= found.size, every move in found { move.gap > 0 }
  claim distance(aspect, found, count, found, count) == 0

  if count > 0 { same_moves_cost_nothing(aspect, found, count - 1) }
}
