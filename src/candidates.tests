fn generated(urgency: Urgency, bells: [Pitch], per_rhythm: Size) -> Candidates {
  generate(urgency, bells, per_rhythm, seed: 1)
}

test "with few bells, every tune is tried once" {
  // There are 1 + 3 urgent rhythms of four notes, 1 + 4 of five and 1 + 5 + 10 of six.
  all = generated(:urgent, [60, 64], 64)
  expect all.is_complete and all.tunes.size == 4 * 16 + 5 * 32 + 16 * 64
  expect Set.of(all.tunes.map(each_tune => each_tune.notation())).size == all.tunes.size
  expect not generated(:urgent, [60, 64], 63).is_complete
}

test "with every bell there is, a sample is tried" {
  bells: List<Pitch> = List.filled_by(120, bell => Pitch(bell))
  sample = generated(:urgent, bells, 10)
  expect not sample.is_complete and sample.tunes.size == 25 * 10
}

test "tunes are short, and use only the bells given" {
  for each_tune in generated(each(Urgency.all), [60, 62, 67], 20).tunes {
    expect 3 <= each_tune.note_count() <= 6 and each_tune.steps.size <= 15
    expect each_tune.notes().all(note => note.pitch is 60 | 62 | 67)
  }
}

fn average_gaps(urgency: Urgency) -> List<F64> {
  tunes = generated(urgency, [60], 1).tunes
  tunes.map(each_tune => F64(each_tune.steps.size - 1) / F64(each_tune.note_count() - 1))
}

test "a more urgent tune is always quicker" {
  (quick, slow) = each((Urgency.urgent, Urgency.normal), (Urgency.normal, Urgency.calm))
  slow_gaps = average_gaps(slow)
  expect average_gaps(quick).all(gap => slow_gaps.all(slow_gap => gap < slow_gap))
}

fn rating(notation: Str) -> Int { awkwardness(difference.moves(chime.parse(notation))) }

expect rating("C5 E5 G5") < rating(each("C5 F#5 G5", "C5 E6 G5", "C5 E5 G5 E5"))
