// Plays chimes on synthesized bells, into a WAV file: one channel, 16 bits, 44,100 samples a
// second.
import math { tau }
import ./chime { Chime }
import ./pitch { Pitch }

// A chime, and the step at which it begins.
pub data Call { chime: Chime, start: Size }

// A WAV file counts its bytes in 32 bits, which is some 13 hours.
pub data TooLong {}

const sample_rate = 44_100
const header_bytes = 44
const ring_samples = sample_rate * 3 / 2
const attack_samples = 110
const fade_samples = 11_000

// Every file is scaled to this peak, so none clips and all are about as loud.
const peak_level = 29_000.0

// `ratio` is to the bell's pitch, and `seconds` is how long it takes to die away to 1/e.
data Partial { ratio: F64, level: F64, seconds: F64 }

// The fundamental is the strongest by far, so the pitch is clear. The clang is in the higher ones.
const partials: List<Partial> = [
  Partial { ratio: 1.0, level: 1.0, seconds: 0.28 },
  Partial { ratio: 2.0, level: 0.3, seconds: 0.18 },
  Partial { ratio: 2.76, level: 0.16, seconds: 0.09 },
  Partial { ratio: 5.4, level: 0.08, seconds: 0.04 },
]

pub fn wav(calls: [Call], step_ms: Int) -> List<u8> {
  require calls.size > 0
  claim before schedule(played, at_ms) { played == calls and at_ms == step_ms }

  last_step = calls.map(call => call.start + call.chime.steps.size - 1).max() else panic("no calls")
  length = first_sample(last_step, step_ms) + ring_samples
  if u32.of(header_bytes + 2 * length) is none { fail TooLong {} }
  var mix = List.filled(length, 0.0)
  for (start, bell) in schedule(calls, step_ms) {
    strike(edit mix[start..start + ring_samples], bell, start)
  }

  encode(mix)
}

spec fn is_struck(call: Call, step: Int, step_ms: Int, start: Int, bell: Pitch) -> Bool {
  call.chime.steps.get(step) is some(struck)
    and struck == bell
    and start == (call.start + step) * step_ms * 441 / 10
}

spec fn has_every_note(strikes: [(Int, Pitch)], calls: [Call], step_ms: Int) -> Bool {
  every call in calls {
    every step, struck in call.chime.steps {
      struck is none or any (start, bell) in strikes { is_struck(call, step, step_ms, start, bell) }
    }
  }
}

spec fn has_no_other(strikes: [(Int, Pitch)], calls: [Call], step_ms: Int) -> Bool {
  every (start, bell) in strikes {
    any call in calls {
      any step in 0..call.chime.steps.size { is_struck(call, step, step_ms, start, bell) }
    }
  }
}

// The sample at which each bell is struck.
pub fn schedule(calls: [Call], step_ms: Int) -> List<(Int, Pitch)> {
  // Every note of every call is struck on time, and nothing else is.
  claim has_every_note(result, calls, step_ms) and has_no_other(result, calls, step_ms)

  var strikes = List<(Int, Pitch)>()
  for call in calls {
    strikes.append(
      call.chime.notes().map(note => (first_sample(call.start + note.step, step_ms), note.pitch))
    )
  }

  strikes
}

fn first_sample(step: Int, step_ms: Int) -> Int { step * step_ms * sample_rate / 1000 }

// `out` begins at sample `start` of the file. Each wave is timed from the file's first sample, so
// that a strike is in phase with whatever still rings of the last one, and can't cancel it.
fn strike(edit out: [F64], bell: Pitch, start: Int) {
  for partial in partials {
    hertz = pitch.hertz(bell) * partial.ratio
    if 2.0 * hertz >= F64(sample_rate) { continue }  // It would alias to some unrelated pitch.

    // A point that spirals in toward zero traces a dying sine wave.
    angle = tau * hertz / F64(sample_rate)
    shrink = (-1.0 / (partial.seconds * F64(sample_rate))).exp()
    (cos, sin) = (shrink * angle.cos(), shrink * angle.sin())
    phase = angle * F64(start)
    var x = partial.level * phase.cos(), y = partial.level * phase.sin()
    for at in 0..out.size {
      out[at] += y * envelope(at)
      (x, y) = (x * cos - y * sin, x * sin + y * cos)
    }
  }
}

// Softens both ends of a note, which would otherwise click.
fn envelope(at: Int) -> F64 {
  if at < attack_samples { return F64(at) / F64(attack_samples) }
  left = ring_samples - at
  if left < fade_samples { F64(left) / F64(fade_samples) } else { 1.0 }
}

fn encode(mix: [F64]) -> List<u8> {
  var peak = 0.0
  for sample in mix { peak = max(peak, sample.abs()) }

  var out = header(2 * mix.size)
  for sample in mix {
    level = (sample / peak * peak_level).round().to_int() else panic("a chime is never silent")
    out.extend(u16.wrap(level).le_bytes())  // This wraps to two's complement.
  }

  out
}

fn header(data_bytes: Int) -> List<u8> {
  var out = copy "RIFF".bytes
  out.put_le32(u32(header_bytes - 8 + data_bytes))
  out.extend("WAVEfmt ")
  out.put_le32(16)  // the size of the format's fields
  out.put_le16(1)   // plain PCM
  out.put_le16(1)   // channels
  out.put_le32(sample_rate)
  out.put_le32(2 * sample_rate)  // bytes a second
  out.put_le16(2)                // bytes a sample
  out.put_le16(16)               // bits a sample
  out.extend("data")
  out.put_le32(u32(data_bytes))
  out
}
