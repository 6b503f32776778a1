// A chime, and the way that it's written: "E5 - C5 C5" has one word for each step of time, which
// is the bell to strike or a dash to wait.
part proofs/chime

import ./pitch { Pitch }

// A bell rings on by itself, so a note has no length, and a chime begins and ends with a strike.
pub data Chime { steps: List<Pitch?> }
  where steps.size > 0 and steps[0] is not none and steps[steps.size - 1] is not none

pub data Note { step: Int, pitch: Pitch }

pub type NotationError = not_a_pitch(Text) | no_notes | starts_with_wait

// Each word of the text is the chime's step at that place, and any words after its end are waits.
pub spec fn Chime.is_written_as(self, text: [u8]) -> Bool {
  words = text.word_list()
  @steps.size <= words.size and every step, word in words {
    if step < @steps.size and @steps[step] is some(bell) {
      pitch.named_by(word) == bell
    } else {
      word == "-"
    }
  }
}

// Waits after the last note change nothing that can be heard, so they're dropped.
pub fn parse(text: Str) -> Chime {
  // The chime is the one that's written, and any that's written is read.
  claim if succeeds { result.is_written_as(text) }
  claim every written: Chime {
    if written.is_written_as(text) { succeeds and result == written }
  }

  var steps = List<Pitch?>()
  spec words = text.word_list()
  for word in text.words() {
    invariant steps.size <= words.size and _rest.remaining() == words[steps.size..]
    invariant every at, step in steps {
      if step is some(bell) { pitch.named_by(words[at]) == bell } else { words[at] == "-" }
    }

    if word == "-" {
      steps.push(none)
    } else {
      steps.push(pitch.parse(word) else fail NotationError.not_a_pitch(word))
    }
  }

  last = steps.find_last_where(step => step is not none) else fail NotationError.no_notes
  if steps[0] is none { fail NotationError.starts_with_wait }
  steps.truncate(last + 1)
  Chime { steps }
}

pub fn Chime.notation(self) -> Text {
  claim @is_written_as(result)

  words = @steps.map(step => step.map(bell => pitch.name(bell)) else "-")
  proof joined_words_read_back(words)
  words.join(" ")
}

// A chime that's saved and read again is the same, note for note.
pub proof fn notation_reads_back(chime: Chime) { claim parse(chime.notation()) == chime }

pub fn Chime.notes(self) -> List<Note> {
  // Each strike is listed once, in order, and nothing else is.
  claim every note in result {
    0 <= note.step < @steps.size and @steps[note.step] == note.pitch
  }

  claim every j in 0..result.size {
    every i in 0..j { result[i].step < result[j].step }
  }

  claim every step, struck in @steps {
    struck is none or any note in result { note.step == step }
  }

  var notes = List<Note>()
  for step, struck in @steps {
    if struck is some(bell) { notes.push(Note { step, pitch: bell }) }
  }

  notes
}

// A chime also counts as the beginning of an identical one.
pub fn Chime.is_beginning_of(self, other: Chime) -> Bool {
  @steps.size <= other.steps.size and other.steps[..@steps.size] == @steps
}

pub fn Chime.note_count(self) -> Int { @steps.count(step => step is not none) }

// Nothing is struck before the chime begins or after it ends.
pub fn Chime.struck_at(self, step: Int) -> Pitch? {
  if 0 <= step < @steps.size { @steps[step] } else { none }
}
