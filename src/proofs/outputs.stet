part of outputs

proof fn a_name_has_one_number() {
  claim every name: Text, a: Int, b: Int {
    if a >= 0 and b >= 0 and is_named_for(name, a) and is_named_for(name, b) { a == b }
  } by {
    prove every digit in zero_padded(a, 2) { '0' <= digit <= '9' }
    prove every digit in zero_padded(b, 2) { '0' <= digit <= '9' }
    prove zero_padded(a, 2).size == zero_padded(b, 2).size
    prove zero_padded(a, 2) == zero_padded(b, 2)
  }
}
