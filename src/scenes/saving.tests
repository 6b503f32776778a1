// What --out saves, and what happens if it can't.
import server/scenarios { CommandResult, check_concurrent, read_file, read_file_bytes, run_command }
import ../inns { Inn, calm }
import ../main { heard_in, key_in, saved_text, small_inn, with_plan }

test "each room's WAV plays the chime in the report" with scenarios {
  with_plan("{small_inn}\nstep: 250 ms", () => {
    result = run_command("inn --out new/set")
    expect result == run_command("inn") and read_file("new/set/report.txt") == result.stdout
    expect heard_in("new/set/rooms/01-door.wav", 250) == "E5 - C5"
    expect heard_in("new/set/rooms/02-kitchen.wav", 250) == "G5 C5 G5 C5"
  })
}

test "a room can be added to the saved plan without changing any other" with scenarios {
  with_plan(small_inn, () => {
    expect run_command("inn -o first").exit_code == 0
    saved = saved_text("first/plan.txt")
    scenarios.write_file("larger", "{saved}room Porch: urgent\n")
    expect run_command("larger -o second --seed 2").exit_code == 0
    expect read_file("second/plan.txt")?.starts_with("{saved}room Porch: urgent, ") == true
    for name in ["01-door.wav", "02-kitchen.wav"] {
      expect read_file_bytes("second/rooms/{name}") == read_file_bytes("first/rooms/{name}")
    }
  })
}

test "the saved plan keeps its comments, and is the same when it's saved again" with scenarios {
  text = """
    # The Heron
    bells: C5 D5 E5 G5 A5 C6
    # Too like the kettle
    retired: A5 A5 A5 A5
    room Front door: normal, E5 - - C5

    # Ground floor
    # room Cellar: calm, C5 - - G5 - - C6

    room Kitchen: urgent, C5 D5 E5 A5
    room Snug: normal, G5 D5 - G5 C6 - G5
    # Checked in May

    """
  saved = """
    # The Heron
    bells: C5 D5 E5 G5 A5 C6
    minimum difference: 4
    step: 180 ms

    room Front door: normal, E5 - - C5
    # Ground floor
    # room Cellar: calm, C5 - - G5 - - C6
    room Kitchen: urgent, C5 D5 E5 A5
    room Snug: normal, G5 D5 - G5 C6 - G5
    # Too like the kettle
    retired: A5 A5 A5 A5
    # Checked in May

    """
  stdout = """
    Room        Urgency  Status  Chime               Most like  Difference
    Front door  normal   kept    E5 - - C5           Kitchen    7 (rhythm 3, shape 4)
    Kitchen     urgent   kept    C5 D5 E5 A5         Snug       6 (rhythm 2, shape 4)
    Snug        normal   kept    G5 D5 - G5 C6 - G5  Kitchen    6 (rhythm 2, shape 4)

    """
  with_plan(text, () => {
    expect run_command("inn --out set") == CommandResult { stdout }
    expect run_command("set/plan.txt --out again") == CommandResult { stdout }
    expect read_file("set/plan.txt") == saved and read_file("again/plan.txt") == saved
  })
}

test "the answer key says what each question plays" with scenarios {
  calls = Map.of_pairs([("Hall", "C5"), ("Loft", "E5"), ("Yard", "G5")])
  with_plan(Inn(calls.map((room, bell) => calm(room, bell))).text(), () => {
    expect run_command("inn -o set --seed {each(1, 2)}").exit_code == 0
    key = key_in("set")
    expect key.answers.size == 5 and read_file_bytes("set/quiz/question-06.wav") is none
    for answer in key.answers {
      bells = answer.rooms.split_text(" + ").map(room => calls.get(room) else "?")
      expect heard_in("set/quiz/question-0{answer.question}.wav") == bells.sorted().join("+")
    }

    page = saved_text("set/quiz/index.html")
    expect page.count("<audio") == 5 and key.code.size == 8 and page.contains(">{key.code}<")
  })
}

// What's heard if `second` joins in after `delay` steps, written as `transcribe` writes it.
fn mixed(first: Str, second: Str, delay: Int) -> Text {
  (a, b) = (first.words().list(), second.words().list())
  steps = List.filled_by(max(a.size, delay + b.size), step => {
    struck =
      ["C5", "E5", "G5", "A5"].filter(bell => a.get(step) == bell or b.get(step - delay) == bell)
    if struck.is_empty() { "-" } else { struck.join("+") }
  })

  steps.join(" ")
}

// The plan's order isn't the order of composing, so a mix-up between the two would be heard.
test "the saved plan, the WAVs and the key agree on each room's chime" with scenarios {
  text = """
    bells: G5 A5
    room calm: calm
    room kept: normal, E5 - - C5
    room urgent: urgent
    """
  with_plan(text, () => {
    expect run_command("inn -o set").exit_code == 0
    saved = saved_text("set/plan.txt")
    var chimes = Map<Text, Text>()
    for index, name in ["calm", "kept", "urgent"] {
      line = saved.lines().first_where(each_line => each_line.starts_with("room {name}:"))
      notation = line?.cut_text(", ").1 else panic("{name} has no chime")
      expect heard_in("set/rooms/0{index + 1}-{name}.wav") == notation
      chimes[name] = notation
    }

    expect chimes["kept"] == "E5 - - C5"
    key = key_in("set")
    expect key.answers.size == 5
    for answer in key.answers {
      heard = heard_in("set/quiz/question-0{answer.question}.wav")
      match answer.rooms.cut_text(" + ") {
        (alone, none) => expect heard == chimes[alone]
        (first, some(second)) => {
          delays = List.filled_by(chimes[first].words().count(), delay => delay)
          expect delays.any(delay => heard == mixed(chimes[first], chimes[second], delay))
        }
      }
    }
  })
}

const crowded_inn = "bells: C5\nminimum difference: 9\nroom Attic: calm\nroom Bar: urgent"

test "the other rooms are still saved when one is left out" with scenarios {
  with_plan(crowded_inn, () => {
    expect run_command("inn -o set").exit_code == 1
    expect read_file_bytes("set/rooms/01-attic.wav") is none
    expect heard_in("set/rooms/02-bar.wav") == "C5 C5 C5 C5"
  })
}

test "a folder that has files in it is left alone" with scenarios {
  with_plan(crowded_inn, () => {
    scenarios.write_file("set/report.txt", "mine")
    expect run_command("inn -o set") == CommandResult {
      exit_code: 2,
      stderr: "chimes: set isn't empty: choose a new folder for --out\n",
    }

    expect read_file("set/report.txt") == "mine"
  })
}

test "a full disk is reported" with scenarios {
  with_plan(crowded_inn, () => {
    scenarios.set_disk_fault(:full)
    result = run_command("inn -o set")
    expect result.exit_code == 3 and result.stderr.contains("the output is incomplete")
  })
}

test "whatever interrupts a save, a folder that has the report is complete" with scenarios {
  names = [
    "rooms/01-door.wav", "quiz/question-01.wav", "quiz/index.html", "answer-key.txt", "chart.svg",
    "plan.txt", "report.txt",
  ]
  with_plan("bells: C5\nroom Door: calm, C5", () => {
    expect run_command("inn -o whole").exit_code == 0
    result = simulate(() => run_command("inn -o set"))
    has_report = read_file("set/report.txt") is not none
    expect has_report or result.exit_code != 0
    for name in names {
      whole = read_file_bytes("whole/{name}") else panic("{name} wasn't saved")
      saved = read_file_bytes("set/{name}")
      expect saved == whole or (saved is none and not has_report)
    }
  })
}

test "a chime that's too long for a WAV stops the save" with scenarios {
  with_plan("bells: C5\nstep: 2000\nroom Door: calm, C5{" -".repeat(25_000)} C5", () => {
    expect run_command("inn -o set")
      == CommandResult { exit_code: 3, stderr: "chimes: a chime is too long for a WAV file\n" }
    expect read_file("set/report.txt") is none
  })
}

test "two runs at once don't mix their files" with scenarios {
  with_plan("bells: C5\nroom Door: calm, C5", () => {
    scenarios.write_file("other", "bells: C5\nroom Bar: calm, E5")
    check_concurrent("inn -o set", "other -o set")
  })
}
