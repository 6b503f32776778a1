part of candidates

proof fn gaps_span_the_tune(steps: [Pitch?]) {
  decreases steps.size
  require steps.size > 0 and steps[0] is not none and steps[steps.size - 1] is not none
  claim gaps_in(steps).sum() == steps.size - 1
  claim gaps_in(steps).size == steps.count(step => step is not none) - 1

  if steps[..steps.size - 1].find_last_where(step => step is not none) is some(before) {
    gaps_span_the_tune(steps[..before + 1])
    prove steps == steps[..before + 1] + steps[before + 1..steps.size - 1] + [steps[steps.size - 1]]
  }
}

spec fn is_made_of(tune: Chime, gaps: [Int], bells: [Pitch]) -> Bool {
  gaps_in(tune.steps) == gaps and uses_only(tune, bells)
}

// The bells that are struck, in order, where `steps` ends with a strike.
spec fn melody_in(steps: [Pitch?]) -> [Pitch] {
  decreases steps.size

  if steps.size == 0 { return [] }
  bell = steps[steps.size - 1] else return []
  before = steps[..steps.size - 1].find_last_where(step => step is not none) else return [bell]
  melody_in(steps[..before + 1]) + [bell]
}

proof fn melody_has_the_bells(steps: [Pitch?], bells: [Pitch]) {
  decreases steps.size
  require steps.size > 0 and steps[steps.size - 1] is not none
  require every step in steps {
    if step is some(bell) { bells.has(bell) }
  }

  claim melody_in(steps).size == gaps_in(steps).size + 1
  claim every bell in melody_in(steps) { bells.has(bell) }

  if steps[..steps.size - 1].find_last_where(step => step is not none) is some(before) {
    melody_has_the_bells(steps[..before + 1], bells)
  }
}

proof fn rhythm_and_melody_make_the_tune(a: [Pitch?], b: [Pitch?]) {
  decreases a.size
  require a.size > 0 and a[0] is not none and a[a.size - 1] is not none
  require b.size > 0 and b[0] is not none and b[b.size - 1] is not none
  require gaps_in(a) == gaps_in(b) and melody_in(a) == melody_in(b)
  claim a == b

  if a[..a.size - 1].find_last_where(step => step is not none) is some(i)
      and b[..b.size - 1].find_last_where(step => step is not none) is some(j) {
    rhythm_and_melody_make_the_tune(a[..i + 1], b[..j + 1])
  }
}

// The number that `digits` writes as this word.
spec fn number_of<T: Exact>(word: [T], symbols: [T]) -> Int {
  if word.size == 0 { return 0 }
  number_of(word[1..], symbols) * symbols.size + (symbols.find(word[0]) else 0)
}

spec fn is_written_as<T: Exact>(word: [T], number: Int, symbols: [T]) -> Bool {
  symbols.size > 0 and number >= 0 and every place in 0..word.size {
    word[place] == symbols[number / symbols.size.power(place) % symbols.size]
  }
}

proof fn number_spells_the_word<T: Exact>(word: [T], symbols: [T]) {
  decreases word.size
  require symbols.size > 0, every symbol in word { symbols.has(symbol) }
  claim 0 <= number_of(word, symbols) < symbols.size.power(word.size)
  claim is_written_as(word, number_of(word, symbols), symbols)

  if word.size > 0 {
    number_spells_the_word(word[1..], symbols)
    (base, rest, number) = (symbols.size, number_of(word[1..], symbols), number_of(word, symbols))
    index_splits(rest, symbols.find(word[0]) else 0, base)
    prove every place in 1..word.size {
      number / base.power(place) == rest / base.power(place - 1)
    } by {
      divide_twice(number, base, base.power(place - 1))
    }
  }
}

proof fn divide_twice(number: Int, a: Int, b: Int) {
  require number >= 0, a > 0, b > 0
  claim number / (a * b) == number / a / b
}

spec fn melody_number(tune: Chime, bells: [Pitch]) -> Int {
  number_of(melody_in(tune.steps), bells)
}

proof fn melody_has_a_number(tune: Chime, bells: [Pitch]) {
  require uses_only(tune, bells)
  claim melody_in(tune.steps).size == gaps_in(tune.steps).size + 1
  claim 0 <= melody_number(tune, bells) < bells.size.power(gaps_in(tune.steps).size + 1)
  claim is_written_as(melody_in(tune.steps), melody_number(tune, bells), bells)

  melody_has_the_bells(tune.steps, bells)
  number_spells_the_word(melody_in(tune.steps), bells)
}
