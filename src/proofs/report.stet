part of report

proof fn each_is_in_a_group(left_out: [LeftOut]) {
  decreases left_out.size

  spec groups = left_out.chunks_by(left => left.room.urgency)
  claim every left in left_out {
    any group in groups { group.has(left) }
  }

  if left_out.size > 0 { each_is_in_a_group(left_out[groups[0].size..]) }
}
