// Plans that are refused because of what's written in them.
import server/scenarios { CommandResult, read_file_bytes, run_command }
import ../main { with_plan }

test "a plan that's wrong or missing is reported" with scenarios {
  with_plan("# Bells\nbells: C5 X5", () => {
    expect run_command("inn") == CommandResult {
      exit_code: 2,
      stderr: "chimes: inn:2: \"X5\" isn't a pitch, such as C5, F#4 or Bb5\n",
    }

    expect run_command("x")
      == CommandResult { exit_code: 2, stderr: "chimes: \"x\": no such file or folder\n" }
    expect run_command("--help").stdout.contains("usage")
  })
}

test "the message for an unknown line lists every kind of line" with scenarios {
  kinds = `"room NAME:", "bells:", "minimum difference:", "step:" or "retired:"`
  with_plan("bells: C5\nretried: C5", () => {
    expect run_command("inn")
      == CommandResult { exit_code: 2, stderr: "chimes: inn:2: expected {kinds}\n" }
  })
}

test "a comment that would hide a room behind a lone CR is refused" with scenarios {
  with_plan("bells: C5\n\n# Downstairs\rroom Door: normal, E5 - C5\nroom Snug: calm\n", () => {
    stderr = "chimes: inn:3: a line has to end with LF or CR LF\n"
    expect run_command("inn") == CommandResult { exit_code: 2, stderr }
  })
}

test "a room that's typed twice is refused, and nothing is saved" with scenarios {
  (first, again) = each(
    ("Blue room", "Blue  room"),
    ("Blue\u{a0}room", "blue room"),
    ("Blue room", "Blue \u{200b} ro\u{ad}om \u{2060}"),
  )

  text = "bells: C5\nroom {first}: normal, E5 - C5\nroom Snug: calm\nroom {again}: urgent"
  with_plan(text, () => {
    stderr = "chimes: inn:4: there's already a room named \"{again}\"\n"
    expect run_command("inn -o set") == CommandResult { exit_code: 2, stderr }
    expect read_file_bytes("set/rooms/01-blue-room.wav") is none
  })
}

test "a room whose name shows nothing is refused" with scenarios {
  name = each("\u{200b}", "\u{feff} \u{ad}", "\u{a0}", "")
  with_plan("bells: C5\nroom Snug: normal\nroom {name}: calm", () => {
    stderr = "chimes: inn:3: a room needs a name\n"
    expect run_command("inn -o set") == CommandResult { exit_code: 2, stderr }
    expect read_file_bytes("set/rooms/01-snug.wav") is none
  })
}
