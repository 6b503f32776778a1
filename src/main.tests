// These tests run the real main on a simulated machine. Their plans have few bells, to keep the
// search short.
import server/scenarios { CommandResult, check_concurrent, read_file, read_file_bytes, run_command }
import ./listening

pub fn with_plan(text: Str, scene: fn()) {
  scenarios.run(main, autostart: false, files: [("inn", text)], scene)
}

const small_inn = """
  bells: C5 G5
  room Door: normal, E5 - C5
  room Kitchen: urgent
  """

test "the report lists kept and new chimes in the plan's order" with scenarios {
  stdout = """
    Room     Urgency  Status  Chime        Most like  Difference
    Door     normal   kept    E5 - C5      Kitchen    6 (rhythm 3, shape 3)
    Kitchen  urgent   new     G5 C5 G5 C5  Door       6 (rhythm 3, shape 3)

    """
  with_plan(small_inn, () => { expect run_command("inn") == CommandResult { stdout } })
}

test "rooms that are left out are named, with the reason" with scenarios {
  text = """
    bells: C5
    minimum difference: 9
    room Attic: calm
    room Bar: urgent
    room Cellar: urgent
    room Dairy: calm
    """
  stdout = """
    Room  Urgency  Status  Chime        Most like  Difference
    Bar   urgent   new     C5 C5 C5 C5

    Left without a chime:
      Cellar (urgent)
        Tried all 25 tunes at that pace: 18 too like another chime, 0 unsafe in an overlap, 6 sharing a beginning.
      Attic (calm)
      Dairy (calm)
        Tried all 97 tunes at that pace: 97 too like another chime, 0 unsafe in an overlap, 0 sharing a beginning.
    More bells, a lower minimum difference or another --seed may help.

    """
  with_plan(text, () => {
    expect run_command("inn") == CommandResult { exit_code: 1, stdout }
  })
}

test "a calm room isn't crowded out by one that had another choice" with scenarios {
  text = """
    bells: C5
    minimum difference: 4
    room Snug: normal
    room Library: calm
    retired: E5 - - E5 E5 E5 - - E5 - - E5
    retired: E5 - - E5 - E5 - - E5 - E5 E5
    retired: E5 - - - E5 - - - E5 - - E5
    """
  stdout = """
    Room     Urgency  Status  Chime                        Most like  Difference
    Snug     normal   new     C5 C5 - - C5 - - C5 C5 - C5  Library    6 (rhythm 5, shape 1)
    Library  calm     new     C5 - C5 - C5 - C5 - - - C5   Snug       6 (rhythm 5, shape 1)

    """
  with_plan(text, () => { expect run_command("inn") == CommandResult { stdout } })
}

test "chimes in use that may be mistaken are kept, with a warning" with scenarios {
  text = """
    bells: C5
    minimum difference: 2
    step: 100 ms
    room Quick: urgent, C5 E5 G5 A5
    room High: calm, E5 - A5
    room Low: calm, C5 - G5
    room Doubled: calm, C5 C5 G5 G5
    """
  with_plan(text, () => {
    result = run_command("inn")
    expect result.exit_code == 0
    expect result.stdout.cut_text("\n\n").1 == """
      These chimes in use were kept, but may be mistaken:
        Quick can be imitated if High rings 100 ms after Low.
        High and Low differ by only 0 (rhythm 0, shape 0).
        Doubled can be imitated if Low rings 100 ms after Quick.

      """
  })
}

test "a chime that's heard inside others is said to be inside the first of them" with scenarios {
  text = """
    bells: D5
    minimum difference: 1
    room Bar: normal, G4 E5 - - C5
    room Hall: calm, A4 - A4 - E5 - C5
    room Front door: normal, E5 - C5
    room Dining room: calm, G5 - E5 - C5
    """
  stdout = """
    Room         Urgency  Status  Chime              Most like    Difference
    Bar          normal   kept    G4 E5 - - C5       Front door   3 (rhythm 2, shape 1)
    Hall         calm     kept    A4 - A4 - E5 - C5  Dining room  3 (rhythm 1, shape 2)
    Front door   normal   kept    E5 - C5            Dining room  2 (rhythm 1, shape 1)
    Dining room  calm     kept    G5 - E5 - C5       Front door   2 (rhythm 1, shape 1)

    These chimes in use were kept, but may be mistaken:
      Front door can be heard inside Hall.

    """
  with_plan(text, () => { expect run_command("inn") == CommandResult { stdout } })
}

test "a chime that's heard inside another doesn't keep other rooms from theirs" with scenarios {
  text = """
    bells: E5
    room Front door: normal, E5 - C5
    room Dining room: calm, G5 - E5 - C5
    room Kitchen: urgent
    """
  stdout = """
    Room         Urgency  Status  Chime         Most like    Difference
    Front door   normal   kept    E5 - C5       Dining room  2 (rhythm 1, shape 1)
    Dining room  calm     kept    G5 - E5 - C5  Front door   2 (rhythm 1, shape 1)
    Kitchen      urgent   new     E5 E5 E5 E5   Front door   6 (rhythm 3, shape 3)

    These chimes in use were kept, but may be mistaken:
      Front door and Dining room differ by only 2 (rhythm 1, shape 1).
      Front door can be heard inside Dining room.

    """
  with_plan(text, () => { expect run_command("inn") == CommandResult { stdout } })
}

test "a room is still left out if each of its tunes would supply a missing note" with scenarios {
  text = """
    bells: C5
    room Front door: normal, E5 - C5
    room Dining room: calm, G5 - E5 - C5 - E5
    room Kitchen: urgent
    """
  stdout = """
    Room         Urgency  Status  Chime              Most like    Difference
    Front door   normal   kept    E5 - C5            Dining room  4 (rhythm 2, shape 2)
    Dining room  calm     kept    G5 - E5 - C5 - E5  Front door   4 (rhythm 2, shape 2)

    These chimes in use were kept, but may be mistaken:
      Front door can be heard inside Dining room.

    Left without a chime:
      Kitchen (urgent)
        Tried all 25 tunes at that pace: 0 too like another chime, 25 unsafe in an overlap, 0 sharing a beginning.
    More bells, a lower minimum difference or another --seed may help.

    """
  with_plan(text, () => {
    expect run_command("inn") == CommandResult { exit_code: 1, stdout }
  })
}

test "the message for an unknown line lists every kind of line" with scenarios {
  kinds = `"room NAME:", "bells:", "minimum difference:", "step:" or "retired:"`
  with_plan("bells: C5\nretried: C5", () => {
    expect run_command("inn")
      == CommandResult { exit_code: 2, stderr: "chimes: inn:2: expected {kinds}\n" }
  })
}

test "a plan that's wrong or missing is reported" with scenarios {
  with_plan("# Bells\nbells: C5 X5", () => {
    expect run_command("inn") == CommandResult {
      exit_code: 2,
      stderr: "chimes: inn:2: \"X5\" isn't a pitch, such as C5, F#4 or Bb5\n",
    }

    expect run_command("x")
      == CommandResult { exit_code: 2, stderr: "chimes: \"x\": no such file or folder\n" }
    expect run_command("--help").stdout.contains("usage")
  })
}

test "a room that's typed twice is refused, and nothing is saved" with scenarios {
  (first, again) = each(
    ("Blue room", "Blue  room"),
    ("Blue\u{a0}room", "blue room"),
    ("Blue room", "Blue \u{200b} ro\u{ad}om \u{2060}"),
  )

  text = "bells: C5\nroom {first}: normal, E5 - C5\nroom Snug: calm\nroom {again}: urgent"
  with_plan(text, () => {
    stderr = "chimes: inn:4: there's already a room named \"{again}\"\n"
    expect run_command("inn -o set") == CommandResult { exit_code: 2, stderr }
    expect read_file_bytes("set/rooms/01-blue-room.wav") is none
  })
}

test "a room whose name shows nothing is refused" with scenarios {
  name = each("\u{200b}", "\u{feff} \u{ad}", "\u{a0}", "")
  with_plan("bells: C5\nroom Snug: normal\nroom {name}: calm", () => {
    stderr = "chimes: inn:3: a room needs a name\n"
    expect run_command("inn -o set") == CommandResult { exit_code: 2, stderr }
    expect read_file_bytes("set/rooms/01-snug.wav") is none
  })
}

test "a space still tells two rooms apart, and names stay as they were typed" with scenarios {
  stdout = """
    Room        Urgency  Status  Chime               Most like   Difference
    Blue  room  normal   new     G5 - D5 E5 - C5     Blueroom    6 (rhythm 3, shape 3)
    Blueroom    calm     new     E5 - - C5 - - - G5  Blue  room  6 (rhythm 3, shape 3)

    """
  with_plan("bells: C5 D5 E5 G5\nroom Blue  room: normal\nroom Blueroom: calm", () => {
    expect run_command("inn -o set") == CommandResult { stdout }
    expect read_file("set/plan.txt")?.contains("room Blue  room: normal, ") == true
  })
}

pub fn heard_in(path: Str, step_ms: Int = 180) -> Text {
  listening.transcribe(read_file_bytes(path) else panic("{path} wasn't saved"), step_ms)
}

test "each room's WAV plays the chime in the report" with scenarios {
  with_plan("{small_inn}\nstep: 250 ms", () => {
    result = run_command("inn --out new/set")
    expect result == run_command("inn") and read_file("new/set/report.txt") == result.stdout
    expect heard_in("new/set/rooms/01-door.wav", 250) == "E5 - C5"
    expect heard_in("new/set/rooms/02-kitchen.wav", 250) == "G5 C5 G5 C5"
  })
}

test "a room can be added to the saved plan without changing any other" with scenarios {
  with_plan(small_inn, () => {
    expect run_command("inn -o first").exit_code == 0
    saved = read_file("first/plan.txt") else panic("the plan wasn't saved")
    scenarios.write_file("larger", "{saved}room Porch: urgent\n")
    expect run_command("larger -o second --seed 2").exit_code == 0
    expect read_file("second/plan.txt")?.starts_with("{saved}room Porch: urgent, ") == true
    for name in ["01-door.wav", "02-kitchen.wav"] {
      expect read_file_bytes("second/rooms/{name}") == read_file_bytes("first/rooms/{name}")
    }
  })
}

test "the saved plan keeps its comments, and is the same when it's saved again" with scenarios {
  text = """
    # The Heron
    bells: C5 D5 E5 G5 A5 C6
    # Too like the kettle
    retired: A5 A5 A5 A5
    room Front door: normal, E5 - - C5

    # Ground floor
    # room Cellar: calm, C5 - - G5 - - C6

    room Kitchen: urgent, C5 D5 E5 A5
    room Snug: normal, G5 D5 - G5 C6 - G5
    # Checked in May

    """
  saved = """
    # The Heron
    bells: C5 D5 E5 G5 A5 C6
    minimum difference: 4
    step: 180 ms

    room Front door: normal, E5 - - C5
    # Ground floor
    # room Cellar: calm, C5 - - G5 - - C6
    room Kitchen: urgent, C5 D5 E5 A5
    room Snug: normal, G5 D5 - G5 C6 - G5
    # Too like the kettle
    retired: A5 A5 A5 A5
    # Checked in May

    """
  stdout = """
    Room        Urgency  Status  Chime               Most like  Difference
    Front door  normal   kept    E5 - - C5           Kitchen    7 (rhythm 3, shape 4)
    Kitchen     urgent   kept    C5 D5 E5 A5         Snug       6 (rhythm 2, shape 4)
    Snug        normal   kept    G5 D5 - G5 C6 - G5  Kitchen    6 (rhythm 2, shape 4)

    """
  with_plan(text, () => {
    expect run_command("inn --out set") == CommandResult { stdout }
    expect run_command("set/plan.txt --out again") == CommandResult { stdout }
    expect read_file("set/plan.txt") == saved and read_file("again/plan.txt") == saved
  })
}

test "the answer key says what each question plays" with scenarios {
  calls = Map.of_pairs([("Hall", "C5"), ("Loft", "E5"), ("Yard", "G5")])
  var text = "bells: C5\n"
  for room, bell in calls { text += "room {room}: calm, {bell}\n" }
  with_plan(text, () => {
    expect run_command("inn -o set --seed {each(1, 2)}").exit_code == 0
    key = read_file("set/answer-key.txt") else panic("the key wasn't saved")
    answers = key.lines()[3..]
    expect answers.size == 5 and read_file_bytes("set/quiz/question-06.wav") is none
    for answer in answers {
      (number, some(rooms)) = answer.cut_text(". ") else panic("an answer has a number")
      bells = rooms.split_text(" + ").map(room => calls.get(room) else "?")
      expect heard_in("set/quiz/question-0{number}.wav") == bells.sorted().join("+")
    }

    page = read_file("set/quiz/index.html") else panic("the page wasn't saved")
    code = key.lines()[2].trim_prefix("quiz: ")
    expect page.count("<audio") == 5 and code.size == 8 and page.contains(">{code}<")
  })
}

// What's heard if `second` joins in after `delay` steps, written as `transcribe` writes it.
fn mixed(first: Str, second: Str, delay: Int) -> Text {
  (a, b) = (first.words().list(), second.words().list())
  steps = List.filled_by(max(a.size, delay + b.size), step => {
    struck =
      ["C5", "E5", "G5", "A5"].filter(bell => a.get(step) == bell or b.get(step - delay) == bell)
    if struck.is_empty() { "-" } else { struck.join("+") }
  })

  steps.join(" ")
}

// The plan's order isn't the order of composing, so a mix-up between the two would be heard.
test "the saved plan, the WAVs and the key agree on each room's chime" with scenarios {
  text = """
    bells: G5 A5
    room calm: calm
    room kept: normal, E5 - - C5
    room urgent: urgent
    """
  with_plan(text, () => {
    expect run_command("inn -o set").exit_code == 0
    saved = read_file("set/plan.txt") else panic("the plan wasn't saved")
    var chimes = Map<Text, Text>()
    for index, name in ["calm", "kept", "urgent"] {
      line = saved.lines().first_where(each_line => each_line.starts_with("room {name}:"))
      notation = line?.cut_text(", ").1 else panic("{name} has no chime")
      expect heard_in("set/rooms/0{index + 1}-{name}.wav") == notation
      chimes[name] = notation
    }

    expect chimes["kept"] == "E5 - - C5"
    key = read_file("set/answer-key.txt") else panic("the key wasn't saved")
    expect key.lines().size == 3 + 5
    for index, answer in key.lines()[3..] {
      heard = heard_in("set/quiz/question-0{index + 1}.wav")
      match answer.trim_prefix("{index + 1}. ").cut_text(" + ") {
        (alone, none) => expect heard == chimes[alone]
        (first, some(second)) => {
          delays = List.filled_by(chimes[first].words().count(), delay => delay)
          expect delays.any(delay => heard == mixed(chimes[first], chimes[second], delay))
        }
      }
    }
  })
}

const crowded_inn = "bells: C5\nminimum difference: 9\nroom Attic: calm\nroom Bar: urgent"

test "the other rooms are still saved when one is left out" with scenarios {
  with_plan(crowded_inn, () => {
    expect run_command("inn -o set").exit_code == 1
    expect read_file_bytes("set/rooms/01-attic.wav") is none
    expect heard_in("set/rooms/02-bar.wav") == "C5 C5 C5 C5"
  })
}

test "a folder that has files in it is left alone" with scenarios {
  with_plan(crowded_inn, () => {
    scenarios.write_file("set/report.txt", "mine")
    expect run_command("inn -o set") == CommandResult {
      exit_code: 2,
      stderr: "chimes: set isn't empty: choose a new folder for --out\n",
    }

    expect read_file("set/report.txt") == "mine"
  })
}

test "a full disk is reported" with scenarios {
  with_plan(crowded_inn, () => {
    scenarios.set_disk_fault(:full)
    result = run_command("inn -o set")
    expect result.exit_code == 3 and result.stderr.contains("the output is incomplete")
  })
}

test "whatever interrupts a save, a folder that has the report is complete" with scenarios {
  names = [
    "rooms/01-door.wav", "quiz/question-01.wav", "quiz/index.html", "answer-key.txt", "chart.svg",
    "plan.txt", "report.txt",
  ]
  with_plan("bells: C5\nroom Door: calm, C5", () => {
    expect run_command("inn -o whole").exit_code == 0
    result = simulate(() => run_command("inn -o set"))
    has_report = read_file("set/report.txt") is not none
    expect has_report or result.exit_code != 0
    for name in names {
      whole = read_file_bytes("whole/{name}") else panic("{name} wasn't saved")
      saved = read_file_bytes("set/{name}")
      expect saved == whole or (saved is none and not has_report)
    }
  })
}

test "a chime that's too long for a WAV stops the save" with scenarios {
  with_plan("bells: C5\nstep: 2000\nroom Door: calm, C5{" -".repeat(25_000)} C5", () => {
    expect run_command("inn -o set")
      == CommandResult { exit_code: 3, stderr: "chimes: a chime is too long for a WAV file\n" }
    expect read_file("set/report.txt") is none
  })
}

test "two runs at once don't mix their files" with scenarios {
  with_plan("bells: C5\nroom Door: calm, C5", () => {
    scenarios.write_file("other", "bells: C5\nroom Bar: calm, E5")
    check_concurrent("inn -o set", "other -o set")
  })
}

test "a plan from Windows is read, and its warnings are timed at its own step" with scenarios {
  text = """
    Step: 120 ms
    bells: C5
    minimum difference: 2
    room Kitchen: urgent, C5 E5 G#5 B5
    room Attic: calm, E5 - B5 - - - F4
    room Snug: normal, C5 - G#5 - - - - A4 - -
      Room Bar : URGENT, D5 D5 A5 A5
    room Spa: pool: calm, D5 - A5 - - - F#6 - - F#6

    """
  stdout = """
    Room       Urgency  Status  Chime                      Most like  Difference
    Kitchen    urgent   kept    C5 E5 Ab5 B5               Bar        3 (rhythm 0, shape 3)
    Attic      calm     kept    E5 - B5 - - - F4           Snug       0 (rhythm 0, shape 0)
    Snug       normal   kept    C5 - Ab5 - - - - A4        Attic      0 (rhythm 0, shape 0)
    Bar        urgent   kept    D5 D5 A5 A5                Kitchen    3 (rhythm 0, shape 3)
    Spa: pool  calm     kept    D5 - A5 - - - F#6 - - F#6  Attic      3 (rhythm 1, shape 2)

    These chimes in use were kept, but may be mistaken:
      Kitchen can be imitated if Attic rings 120 ms after Snug.
      Attic and Snug differ by only 0 (rhythm 0, shape 0).
      Bar can be imitated if Spa: pool rings twice, 120 ms apart.

    """
  with_plan("\u{feff}" + text.replace("\n", "\r\n"), () => {
    expect run_command("inn") == CommandResult { stdout }
  })
}

test "a comment that would hide a room behind a lone CR is refused" with scenarios {
  with_plan("bells: C5\n\n# Downstairs\rroom Door: normal, E5 - C5\nroom Snug: calm\n", () => {
    stderr = "chimes: inn:3: a line has to end with LF or CR LF\n"
    expect run_command("inn") == CommandResult { exit_code: 2, stderr }
  })
}

test "the most urgent of the rooms that are left out are listed first" with scenarios {
  text = """
    bells: C5
    minimum difference: 7
    room Library: calm
    room Snug: normal
    room Front door: normal, E5 - - G5 - - A5
    room Desk: urgent, C5 C5 C5 C5
    room Kitchen: urgent
    room Attic: calm
    retired: C5 - - C5
    """
  stdout = """
    Room        Urgency  Status  Chime             Most like   Difference
    Front door  normal   kept    E5 - - G5 - - A5  Desk        6 (rhythm 3, shape 3)
    Desk        urgent   kept    C5 C5 C5 C5       Front door  6 (rhythm 3, shape 3)

    These chimes in use were kept, but may be mistaken:
      Front door and Desk differ by only 6 (rhythm 3, shape 3).

    Left without a chime:
      Kitchen (urgent)
        Tried all 25 tunes at that pace: 18 too like another chime, 0 unsafe in an overlap, 7 sharing a beginning.
      Snug (normal)
        Tried all 245 tunes at that pace: 167 too like another chime, 5 unsafe in an overlap, 73 sharing a beginning.
      Library (calm)
      Attic (calm)
        Tried all 97 tunes at that pace: 62 too like another chime, 0 unsafe in an overlap, 35 sharing a beginning.
    More bells, a lower minimum difference or another --seed may help.

    """
  with_plan(text, () => {
    expect run_command("inn") == CommandResult { exit_code: 1, stdout }
  })
}

test "if every bell is a whole chime in use, the tally counts the tunes on all" with scenarios {
  text = """
    bells: C5 E5
    minimum difference: 4
    room Desk: normal, C5
    room Bar: calm, E5
    room Kitchen: urgent
    """
  stdout = """
    Room  Urgency  Status  Chime  Most like  Difference
    Desk  normal   kept    C5     Bar        0 (rhythm 0, shape 0)
    Bar   calm     kept    E5     Desk       0 (rhythm 0, shape 0)

    These chimes in use were kept, but may be mistaken:
      Desk and Bar differ by only 0 (rhythm 0, shape 0).

    Left without a chime:
      Kitchen (urgent)
        Tried all 1,248 tunes at that pace: 0 too like another chime, 0 unsafe in an overlap, 1,248 sharing a beginning.
    More bells, a lower minimum difference or another --seed may help.

    """
  with_plan(text, () => {
    expect run_command("inn") == CommandResult { exit_code: 1, stdout }
  })
}
