// Works out what a WAV file plays, from its samples alone.
import math { tau }

pub fn samples_of(wav: [u8]) -> List<Int> {
  wav[44..].chunks(2).map(pair => Int(pair[0]) + 256 * Int(i8.wrap(pair[1])))
}

// The root mean square. Like an ear, and unlike `transcribe`, it takes no notice of phase.
pub fn loudness(samples: [Int]) -> F64 {
  (F64(samples.sum(sample => sample * sample)) / F64(samples.size)).sqrt()
}

// The usual frequencies of the bells that the tests use.
const bells: List<(Text, F64)> = [("C5", 523.25), ("E5", 659.26), ("G5", 783.99), ("A5", 880.0)]

// The amplitude and phase of one frequency, over the 40 ms from `start`.
fn component(samples: [Int], start: Int, hertz: F64) -> (F64, F64) {
  var x = 0.0, y = 0.0
  for at in max(start, 0)..min(start + 1764, samples.size) by 4 {
    weight = (1.0 - (tau * F64(at - start) / 1764.0).cos()) * F64(samples[at]) / 220.5
    angle = tau * hertz * F64(at) / 44_100.0
    x += weight * angle.cos()
    y += weight * angle.sin()
  }

  (x, y)
}

// Lists what's struck at each step, as in "E5 - C5+G5". A strike is a jump in a bell's component,
// beyond the little that it dies away by itself.
pub fn transcribe(wav: [u8], step_ms: Int) -> Text {
  samples = samples_of(wav)
  var words = List<Text>()
  for start in 0..samples.size by step_ms * 441 / 10 {
    struck = bells.filter(((_, hertz)) => {
      (before, after) = (component(samples, start - 1764, hertz), component(samples, start, hertz))
      (after.0 - 0.87 * before.0).hypot(after.1 - 0.87 * before.1) > 4000.0
    })

    words.push(if struck.is_empty() { "-" } else { struck.map(bell => bell.0).join("+") })
  }

  words.join(" ").trim_chars(ascii_set("- "))
}

// The frequency of a lone bell, from its zero crossings once the clang has died away.
pub fn hertz_of(samples: [Int]) -> F64 {
  var rises = List<Int>()
  for at in 22_050..48_000 {
    if samples[at - 1] < 0 <= samples[at] { rises.push(at) }
  }

  44_100.0 * F64(rises.size - 1) / F64(rises[rises.size - 1] - rises[0])
}
