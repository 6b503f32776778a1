// chimes PLAN [--seed N]
import cli
import io
import system
import ./board
import ./compose
import ./plan
import ./report

// Composes a call chime for every room, so that staff can tell by ear who is calling.
data Options {
  plan: cli.File,  // the bells, the rooms and any chimes in use
  seed: Int = 1,   // another number gives other tunes
}

Options is cli.Cli { plan as "PLAN" }

// This makes up to 250,000 candidates in all, which takes about a second for a dozen rooms.
const melodies_per_rhythm = 1000

// Each failure holds the message for the user.
type Failure = bad_plan(Text) | write_failed(Text)

fn read_plan(file: cli.File) -> plan.Plan {
  text = io.read_text(file.path()) catch e { fail Failure.bad_plan("{e}") }
  plan.parse(text) catch e {
    place = if e.line is some(line) { "{file.text()}:{line}" } else { "{file.text()}" }
    fail Failure.bad_plan("{place}: {e.message}")
  }
}

// Returns true if every room has a chime.
fn run(options: Options) -> Bool {
  inn = read_plan(options.plan)
  composition = compose.compose(inn, options.seed, melodies_per_rhythm) catch clash {
    fail Failure.bad_plan(clash_text(clash))
  }

  io.with_stdout(add => add(report.text(composition, inn.step_ms))) catch e {
    fail Failure.write_failed("the report is incomplete: {e}")
  }

  composition.left_out.is_empty()
}

fn clash_text(clash: board.Clash) -> Text {
  "the chime of \"{clash.longer}\" begins with the whole chime of \"{clash.shorter}\", "
    + "so they can't both be kept: take one out of the plan to have it replaced"
}

fn report_error(exit_code: u8, message: Str) -> u8 {
  io.report(exit_code, "chimes: {system.unquoted_line(message)}")
}

fn main() -> u8 {
  options = cli.read<Options>("chimes") catch e { return cli.report(e) }
  is_complete = run(options) catch failure {
    return match failure {
      :bad_plan(message) => report_error(2, message)
      :write_failed(message) => report_error(3, message)
    }
  }

  if is_complete { 0 } else { 1 }
}
