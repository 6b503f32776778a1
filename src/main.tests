// Helpers for the tests in scenes/, which run the real main on a simulated machine. Their plans
// have few bells, to keep the search short.
import server/scenarios { read_file_bytes }
import ./listening

pub fn with_plan(text: Str, scene: fn()) {
  scenarios.run(main, autostart: false, files: [("inn", text)], scene)
}

pub const small_inn = """
  bells: C5 G5
  room Door: normal, E5 - C5
  room Kitchen: urgent
  """

pub fn heard_in(path: Str, step_ms: Int = 180) -> Text {
  listening.transcribe(read_file_bytes(path) else panic("{path} wasn't saved"), step_ms)
}
