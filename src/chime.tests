test "a chime is read a step at a time" {
  expect parse(" C4  - D4\tC4 ").notes()
    == [Note { step: 0, pitch: 48 }, Note { step: 2, pitch: 50 }, Note { step: 3, pitch: 48 }]
  expect parse("C4 - -") == parse("C4")
}

test "mistakes in the notation are told apart" {
  expect parse("C4 ding") fails :not_a_pitch("ding")
  expect parse(each("", "- -")) fails :no_notes
  expect parse("- C4") fails :starts_with_wait
}

test "a chime reads back note for note" (chime: Chime) { expect parse(chime.notation()) == chime }

test "a beginning has the same bells at the same times" {
  short = parse("C5 - E5")
  expect short.is_beginning_of(parse(each("C5 - E5", "C5 - E5 G5", "C5 - E5 - - C5")))
  expect not short.is_beginning_of(parse(each("C5", "C5 E5 G5", "C5 D5 E5", "G5 C5 - E5")))
}
