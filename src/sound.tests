import ./listening { hertz_of, loudness, samples_of, transcribe }
import ./plan

fn alone(notation: Str, step_ms: Int = 180) -> List<u8> {
  wav([Call { chime: chime.parse(notation), start: 0 }], step_ms)
}

test "the header describes the samples that follow" {
  file = alone("A5 - A5", 250)  // The last bell is struck at 0.5 s, and rings for 1.5 s.
  expect file.size == 44 + 2 * 88_200
  expect file[..44] == concat([
    "RIFF",
    u32(file.size - 8).le_bytes(),
    "WAVEfmt ",
    [16, 0, 0, 0, 1, 0, 1, 0, 0x44, 0xac, 0, 0, 0x88, 0x58, 1, 0, 2, 0, 16, 0],
    "data",
    u32(file.size - 44).le_bytes(),
  ])
}

test "a chime is heard note for note" {
  notation = each("C5", "A5 A5 A5 A5", "E5 - - C5", "G5 C5 - A5 - - - E5 G5 G5")
  step_ms = each(100, 180, 400)
  expect transcribe(alone(notation, step_ms), step_ms) == notation
}

// Each of these steps is a whole number of the bell's cycles, and about half of one more.
test "a repeated note stands out from the one before it" {
  (notation, step_ms) = each(("C5 C5", 150), ("G5 G5", 100), ("Ab5 Ab5", 180))
  levels = samples_of(alone(notation, step_ms))
  (again, moment) = (step_ms * 441 / 10, 1323)
  expect loudness(levels[again..again + moment]) > 1.5 * loudness(levels[again - moment..again])
}

type Gap = Int where 1 <= it <= 3

// The first strike rings out alone, to give the measure. The 5% is for the lowest bells, whose few
// cycles make their loudness depend a little on where in a cycle they begin.
test "a bell that's still ringing never weakens a strike" (
  bell: Pitch,
  step_ms: plan.StepMs,
  gap: Gap,
) {
  second = 1500.ceil_div(step_ms)
  starts: List<Size> = [0, second, second + gap]
  calls = starts.map(start => Call { chime: Chime { steps: [bell] }, start })
  levels = samples_of(wav(calls, step_ms))
  expect loudness(levels.last_items(66_150)) >= 0.95 * loudness(levels.first_items(66_150))
}

test "two calls are heard together" {
  first = Call { chime: chime.parse("C5 - G5 C5"), start: 0 }
  second = Call { chime: chime.parse("E5 - A5 E5"), start: 1 }
  expect transcribe(wav([first, second], 180), 180) == "C5 E5 G5 C5+A5 E5"
}

test "even the extreme bells are loud, don't clip, and begin and end in silence" {
  levels = samples_of(alone(each("C0", "B9", "C5 C5 C5 C5 C5 C5"), 20))
  expect levels.map(level => level.abs()).max() == 29_000
  expect levels.first() == 0 and levels.last() == 0
}

test "a sound that won't fit in a WAV file is refused" {
  expect alone("C5" + " -".repeat(25_000) + " C5", 2000) fails TooLong {}
}

// The chimes above have only four bells, all in one octave.
test "every bell sounds at its own pitch" {
  bell = each(0..120)
  levels = samples_of(wav([Call { chime: Chime { steps: [Pitch(bell)] }, start: 0 }], 180))

  // From the bottom of the range, C0, each semitone multiplies the frequency by this much.
  expected = 16.3516 * 1.059463.powi(bell)
  expect (hertz_of(levels) / expected - 1.0).abs() < 0.003
}
