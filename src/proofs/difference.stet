part of difference

proof fn distance_is_mutual(aspect: Aspect, a: [Move], i: Int, b: [Move], j: Int) {
  decreases i + j
  claim distance(aspect, a, i, b, j) == distance(aspect, b, j, a, i)

  if 0 < i <= a.size and 0 < j <= b.size {
    distance_is_mutual(aspect, a, i - 1, b, j)
    distance_is_mutual(aspect, a, i, b, j - 1)
    distance_is_mutual(aspect, a, i - 1, b, j - 1)
  }
}
