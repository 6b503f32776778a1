// chimes PLAN [--out FOLDER] [--seed N] [--replace ROOM]... [--closed ROOM]...
// chimes PLAN --key KEY --mark SHEETS [--mark SHEETS]...
import cli
import io
import system
import ./answers
import ./board
import ./compose
import ./marks
import ./outputs
import ./plan
import ./report
import ./sound
import ./text_file { Mistake }

// Composes a call chime for every room, so that staff can tell by ear who is calling.
data Options {
  plan: cli.File,        // the bells, the rooms and any chimes in use
  out: cli.File?,        // save the sounds and the quiz in this new or empty folder
  seed: Int = 1,         // another number gives other tunes
  replace: List<Text>,   // retire this room's chime, and give it a new one
  closed: List<Text>,    // leave this room out for now, and keep its chime
  key: cli.File?,        // the saved answer key to mark against
  mark: List<cli.File>,  // mark the answers in this file, and compose nothing
}
  where (key is none) == mark.is_empty(), "--key and --mark have to be given together",
    key is none or (out is none and replace.is_empty()),
    "--key and --mark can't be used with --out or --replace",
    key is none or closed.is_empty(), "--key and --mark can't be used with --closed"

Options is cli.Cli {
  plan as "PLAN"
  out as "-o --out FOLDER"
  replace as "--replace ROOM"
  closed as "--closed ROOM"
  key as "--key KEY"
  mark as "--mark SHEETS"
}

// This makes up to 250,000 candidates in all, which takes about a second for a dozen rooms.
const melodies_per_rhythm = 1000

// Each failure holds the message for the user.
type Failure = bad_input(Text) | write_failed(Text)

fn read_plan(file: cli.File) -> plan.Plan {
  // The plan is what the whole of that file says.
  claim before io.read_text(source, _) { source == file.path() }
  claim before plan.parse(given) { last io.read_text returned read and given == read }
  claim if succeeds { last plan.parse returned parsed and result == parsed }

  text = io.read_text(file.path()) catch e { fail Failure.bad_input("{e}") }
  plan.parse(text) catch e { fail mistake_in(file, e) }
}

fn mistake_in(file: cli.File, mistake: Mistake) -> Failure {
  place = if mistake.line is some(line) { "{file.text()}:{line}" } else { "{file.text()}" }
  :bad_input("{place}: {mistake.message}")
}

spec fn is_saved_as(file: outputs.File, folder: Path, target: Path) -> Bool {
  folder.inside(file.name) == target
}

// Only an empty folder will do. Otherwise a sound from an earlier run could be left among the new
// ones and be installed by mistake, or the plan itself could be overwritten.
fn save(folder: cli.File, files: [outputs.File], step_ms: Int) {
  // Nothing is saved unless the folder was found empty.
  claim before io.list_names(listed) { listed == folder.path() }
  claim before io.save(_, _, _) { last io.list_names returned names and names.is_empty() }

  // Nothing is saved but a file's own content, under its own name.
  claim before io.save(target, bytes, _) {
    any file in files {
      is_saved_as(file, folder.path(), target)
        and file.content.bytes(step_ms) returns made
        and made == bytes
    }
  }

  claim if succeeds {
    every file in files {
      any io.save(target, _, _) returned _ { is_saved_as(file, folder.path(), target) }
    }
  }

  path = folder.path()
  io.make_folders(path)
  _lock = io.lock("{path}/")
  if not io.list_names(path).is_empty() {
    fail Failure.bad_input("{folder.text()} isn't empty: choose a new folder for --out")
  }

  for name in outputs.folders { io.make_folders("{path}/{name}") }
  for file in files {
    target = path.inside(file.name) else panic("an output's name stays inside the folder")
    io.save(target, file.content.bytes(step_ms))
  }
}

// Returns true if every room has a chime.
fn run(options: Options) -> Bool {
  claim never uses files except [read_plan, save]

  // What's saved is the set that was composed for the plan that was read, at that plan's step, once
  // the rooms that were named had been closed, or had their chimes retired.
  claim before plan.Plan.replacing(given, names) {
    last read_plan returned written and given == written and names == options.replace
  }

  claim before plan.Plan.closing(given, names) {
    last plan.Plan.replacing returned replaced and given == replaced and names == options.closed
  }

  claim before compose.compose(given, _, _) { last plan.Plan.closing returned inn and given == inn }

  claim before outputs.files(given, set, _) {
    last plan.Plan.closing returned inn
      and given == inn
      and last compose.compose returned composed
      and identical(set, composed)
  }

  claim before save(_, files, step_ms) {
    last plan.Plan.closing returned inn
      and step_ms == inn.step_ms
      and last outputs.files returned made
      and files == made
  }

  claim if succeeds {
    last plan.Plan.closing returned inn
      and last compose.compose returned composed
      and io.printed() == report.text(composed, inn.step_ms)
  }

  claim if succeeds and options.out is not none { save returned _ }
  claim if succeeds {
    last compose.compose returned composed and result == composed.left_out.is_empty()
  }

  as_written = read_plan(options.plan)
  inn = as_written.replacing(options.replace).closing(options.closed) catch refusal {
    fail Failure.bad_input(refusal_text(refusal))
  }

  composition = compose.compose(inn, options.seed, melodies_per_rhythm) catch clash {
    fail Failure.bad_input(clash_text(clash))
  }

  if options.out is some(folder) {
    save(folder, outputs.files(inn, composition, options.seed), inn.step_ms) catch e {
      fail match e {
        Failure(failure) => failure
        io.Error(reason) => Failure.write_failed("the output is incomplete: {reason}")
        sound.TooLong(_) => Failure.write_failed("a chime is too long for a WAV file")
      }
    }
  }

  io.with_stdout(add => add(report.text(composition, inn.step_ms))) catch e {
    fail Failure.write_failed("the report is incomplete: {e}")
  }

  composition.left_out.is_empty()
}

fn mark_quiz(plan_file: cli.File, key_file: cli.File, sheet_files: [cli.File]) {
  // Nothing is composed or saved.
  claim compose.compose never called
  claim never uses files except [files.read]

  // What's printed is the marks that were counted.
  claim if succeeds {
    last marks.Marks.text returned shown and io.printed() == shown
  }

  claim before marks.Marks.text(given, _) {
    last marks.mark returned made and identical(given, made)
  }

  rooms = read_plan(plan_file).rooms
  key = answers.read_key(read_bytes(key_file), rooms) catch Mistake(mistake) {
    fail mistake_in(key_file, mistake)
  }

  var pile = answers.Pile()
  for file in sheet_files {
    pile.add_file(read_bytes(file), key) catch Mistake(mistake) { fail mistake_in(file, mistake) }
  }

  text = marks.mark(key.rang, pile.sheets, rooms.size).text(rooms)
  io.with_stdout(add => add(text)) catch e {
    fail Failure.write_failed("the marks are incomplete: {e}")
  }
}

fn read_bytes(file: cli.File) -> List<u8> {
  io.read(file.path()) catch e { fail Failure.bad_input("{e}") }
}

table refusal_text(refusal: plan.Refusal) -> Text {
  :unknown_room(change, name) => "there's no room named \"{name}\" to {change.name}"
  :no_chime(:replace, name)   => "\"{name}\" has no chime in use to replace"
  :no_chime(:close, name)     => "\"{name}\" has no chime in use, so it can't be closed"
  :closed_and_replaced(name)  => "\"{name}\" can't be given to both --closed and --replace"
  :every_room_closed          => "every room would be closed: leave at least one open"
}

fn clash_text(clash: board.Clash) -> Text {
  "the chime of \"{clash.longer}\" begins with the whole chime of \"{clash.shorter}\", "
    + "so they can't both be kept: use --replace for one of them"
}

fn report_failure(failure: Failure) -> u8 {
  match failure {
    :bad_input(message) => report_error(2, message)
    :write_failed(message) => report_error(3, message)
  }
}

fn report_error(exit_code: u8, message: Str) -> u8 {
  io.report(exit_code, "chimes: {system.unquoted_line(message)}")
}

// cli keeps only the last of a repeated option, which would mark every sheet against the last key.
// It never takes `--key` for another option's value, so before any `--` each one is the option.
fn has_second_key() -> Bool {
  arguments = Env.args()
  end = arguments.find_where(argument => argument == "--") else arguments.size
  arguments[..end].count(argument => argument.cut('=').0 == "--key") > 1
}

fn main() -> u8 {
  options = cli.read<Options>("chimes") catch e { return cli.report(e) }
  if has_second_key() {
    return cli.report(cli.invalid("chimes", "--key was given twice"))
  }

  if options.key is some(key) {
    mark_quiz(options.plan, key, options.mark) catch failure { return report_failure(failure) }
    return 0
  }

  is_complete = run(options) catch failure { return report_failure(failure) }
  if is_complete { 0 } else { 1 }
}
