// Helpers for the tests in scenes/, which run the real main on a simulated machine. Their plans
// have few bells, to keep the search short.
import server/scenarios { read_file, read_file_bytes }
import ./listening

pub fn with_files(files: [(Str, [u8])], scene: fn()) {
  scenarios.run(main, autostart: false, files: files, scene)
}

pub fn with_plan(text: Str, scene: fn()) { with_files([("inn", text)], scene) }

pub const small_inn = """
  bells: C5 G5
  room Door: normal, E5 - C5
  room Kitchen: urgent
  """

pub fn heard_in(path: Str, step_ms: Int = 180) -> Text {
  listening.transcribe(read_file_bytes(path) else panic("{path} wasn't saved"), step_ms)
}

pub fn saved_text(path: Str) -> Text { read_file(path) else panic("{path} wasn't saved") }

pub const key_heading = "Answer key. Where two rooms ring together, either order is right.\n\n"

// `rooms` is as the key writes it, such as "Snug + Attic".
pub data Answer { question: Int, rooms: Text }

pub data SavedKey { code: Text, answers: List<Answer> }

// Reads the key in this folder, without the program's own reader.
pub fn key_in(folder: Str) -> SavedKey {
  text = saved_text("{folder}/answer-key.txt")
  below_heading = text.strip_prefix("{key_heading}quiz: ") else panic("a key begins with its code")
  (code, some(lines)) = below_heading.cut('\n') else panic("a key's code ends its line")
  var answers = List<Answer>()
  for line in lines.lines() {
    question = answers.size + 1
    rooms = line.strip_prefix("{question}. ") else panic("a key's answers are numbered in order")
    answers.push(Answer { question, rooms })
  }

  SavedKey { code, answers }
}

pub fn SavedKey.perfect_sheet(self, listener: Str) -> Text {
  lines = @answers.map(answer => "{answer.question}. {answer.rooms}\n")
  "listener: {listener}\nquiz: {@code}\n{lines.join("")}"
}
