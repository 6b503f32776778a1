// Marking a quiz with --key and --mark.
import server/scenarios { CommandResult, read_file, run_command }
import ../main { key_heading, key_in, with_files, with_plan }

fn with_quiz(inn: Str, key: Str, sheets: Str, scene: fn()) {
  with_files([("inn", inn), ("key", key), ("sheets", sheets)], scene)
}

const four_room_inn = """
  bells: C5 D5 E5 G5 A5
  room Snug: normal
  room Kitchen: urgent
  room Attic: calm
  room Blue room: normal
  """

const key_without_code = key_heading + """
  1. Attic
  2. Snug
  3. Blue room
  4. Kitchen
  5. Snug + Attic
  6. Blue room + Kitchen

  """

const heron_inn = """
  bells: C5 D5 E5 G5 A5 C6
  minimum difference: 4
  room Front door: normal, E5 - - C5
  room Kitchen: urgent, C5 D5 E5 A5
  room Snug: normal, G5 D5 - G5 C6 - G5
  """

const heron_answers = "1. Snug\n2. Front door\n3. Kitchen\n4. Kitchen + Snug\n"
const heron_key = "{key_heading}quiz: 7F3A21C9\n{heron_answers}"
const heron_sheet = "listener: Ann\nquiz: 7F3A21C9\n{heron_answers}"

const quoted_inn = """
  bells: C5
  minimum difference: 4
  room Snug: calm
  room "Loft": calm
  room Attic: calm
  room Bar + Grill: calm
  """

test "a quiz is marked by listener, and then by room" with scenarios {
  sheets = """
    # Monday
    listener: Ann
    1. Snug
    2. Attic
    3. blue  ROOM
    4. Kitchen
    5. Attic + Snug
    6. Kitchen + Attic

    listener: Bob
    6. Snug + Attic
    1. Attic
    2. Kitchen
    3.
    5. Attic + attic

    listener: Cy
    1. Blue room
    2. Attic
    3. Blue room
    4. Kitchen
    5. Kitchen
    6. Blue room + Kitchen

    """
  stdout = """
    Ann: 5 of 8
    Bob: 2 of 8
    Cy: 4 of 8

    Missed:
      Snug: 5 of 6, taken for Attic (2), Kitchen (1)
      Attic: 3 of 6, taken for Snug (1), Blue room (1)
      Blue room: 3 of 6, taken for Attic (1)
      Kitchen: 2 of 6

    """
  with_quiz(four_room_inn, key_without_code, sheets, () => {
    expect run_command("inn --key key --mark sheets") == CommandResult { stdout }
  })
}

test "several files are marked in the order given" with scenarios {
  key = "1. Snug\n2. \"Bar + Grill\"\n3. \"Bar + Grill\" + Snug\n"
  zoe = "listener: Zoe\n1. Snug\n2. \"Bar + Grill\"\n3. Snug + \"bar + grill\"\n"
  ann = "listener: Ann\r\n1. snug\r\n2. \"Bar + Grill\"\r\n3. \"Bar + Grill\" + Snug\r\n"
  inn = "bells: C5 D5 E5 G5\nroom Bar + Grill: normal\nroom Snug: calm"
  with_files([("inn", inn), ("key", key), ("zoe", zoe), ("ann", ann)], () => {
    expect run_command("inn --key key --mark zoe --mark ann")
      == CommandResult { stdout: "Zoe: 4 of 4\nAnn: 4 of 4\n" }
  })
}

test "a key and sheets that were typed by hand are marked" with scenarios {
  key = [
    "\u{feff}# Typed from the printout",
    `12. Attic + """Loft"""`,
    "QUIZ : 7f3a21c9",
    `3. "Bar + Grill"`,
    "07. snug\r\n",
  ].join("\r\n")
  sheets = [
    "\u{feff}quiz: 7F3A21C9",
    "Listener : Dr. Zoe: cook",
    "3. attic",
    `12. """loft""" + Snug`,
    "7. Snug",
    "",
    "listener: Bob",
    "quiz: 7F3A21C9",
    "3. Snug",
    `7. """Loft"""`,
    `12. """Loft"""`,
  ].join("\n")
  stdout = """
    Dr. Zoe: cook: 2 of 4
    Bob: 1 of 4

    Missed:
      Attic: 2 of 2, taken for Snug (1)
      Bar + Grill: 2 of 2, taken for Snug (1), Attic (1)
      Snug: 1 of 2, taken for "Loft" (1)

    """
  with_quiz(quoted_inn, key, sheets, () => {
    expect run_command("inn --key key --mark sheets") == CommandResult { stdout }
  })
}

test "a quiz that was saved can be marked" with scenarios {
  with_plan("bells: C5\nroom A + B: calm, C5\nroom \"A\": calm, E5", () => {
    expect run_command("inn -o set").exit_code == 0
    scenarios.write_file("sheets", key_in("set").perfect_sheet("Ann") + "listener: Bob")
    expect run_command("set/plan.txt --key set/answer-key.txt --mark sheets") == CommandResult {
      stdout: "Ann: 4 of 4\nBob: 0 of 4\n\nMissed:\n  A + B: 2 of 4\n  \"A\": 2 of 4\n",
    }
  })
}

test "sheets that name the key's quiz are marked" with scenarios {
  typed = """
    Quiz: 7f3a21c9
    listener: Bob
    1. Kitchen
    2. Front door
    4. Snug

    listener: Cy
    3. Kitchen

    """
  stdout = """
    Ann: 5 of 5
    Bob: 2 of 5
    Cy: 1 of 5

    Missed:
      Kitchen: 3 of 6
      Snug: 3 of 6, taken for Kitchen (1)
      Front door: 1 of 3

    """
  with_quiz(heron_inn, heron_key, heron_sheet, () => {
    scenarios.write_file("typed", typed)
    expect run_command("inn --key key --mark sheets --mark typed") == CommandResult { stdout }
  })
}

test "a sheet that names another quiz stops the marks" with scenarios {
  stderr = "chimes: dee:2: this sheet is for quiz 40B7E2D5, but the key is for quiz 7F3A21C9\n"
  with_quiz(heron_inn, heron_key, heron_sheet, () => {
    scenarios.write_file("dee", "listener: Dee\nquiz: 40B7E2D5\n{heron_answers}")
    expect run_command("inn --key key --mark sheets --mark dee")
      == CommandResult { exit_code: 2, stderr }
  })
}

test "a sheet's code is checked before the answers above it" with scenarios {
  stderr = "chimes: sheets:4: this sheet is for quiz 40B7E2D5, but the key doesn't name its quiz\n"
  with_quiz(quoted_inn, "1. Snug\n", "listener: Ann\n1. Cellar\n\nquiz: 40b7e2d5\n", () => {
    expect run_command("inn --key key --mark sheets") == CommandResult { exit_code: 2, stderr }
  })
}

test "a perfect sheet for one quiz isn't marked against another's key" with scenarios {
  text = "bells: C5\nroom Attic: calm, C5\nroom Snug: calm, E5\nroom Kitchen: calm, G5"
  with_plan(text, () => {
    expect run_command("inn --closed Attic -o first").exit_code == 0
    expect run_command("inn --closed Snug -o second").exit_code == 0
    scenarios.write_file("ann", key_in("first").perfect_sheet("Ann"))
    expect run_command("inn --key first/answer-key.txt --mark ann")
      == CommandResult { stdout: "Ann: 4 of 4\n" }

    result = run_command("inn --key second/answer-key.txt --mark ann")
    expect result.exit_code == 2 and result.stdout == "" and result.stderr.contains("ann:2: ")
  })
}

test "a mistake in any file is reported with its place, and there are no marks" with scenarios {
  (arguments, text, message) = each(
    (
      "--key key --mark x",
      "listener: Ann\n1. Attic\n2. Snug\n3. Bleu room\n",
      `x:4: there's no room named "Bleu room" in the plan`,
    ),
    (
      "--key key --mark x",
      "listener: Ann\n1. Attic\n2. Snug + Attic\n",
      "x:3: only 1 room rang in question 2",
    ),
    ("--key key --mark x", "# Monday", "x: there are no listeners"),
    ("--key key --mark sheets", "", `sheets:1: there's already a listener named "Bob"`),
    ("--key key --mark y", "", `"y": no such file or folder`),
    ("--key x", "\n1. Cellar", `x:2: there's no room named "Cellar" in the plan`),
    ("--key x", "", "x: there are no questions"),
  )

  with_quiz(four_room_inn, key_without_code, "listener: Bob", () => {
    scenarios.write_file("x", text)
    expect run_command("inn --mark sheets {arguments}")
      == CommandResult { exit_code: 2, stderr: "chimes: {message}\n" }
  })
}

test "marking takes both of its options, and doesn't save, replace or close" with scenarios {
  (arguments, says) = each(
    ("--key key", "given together"),
    ("--mark sheets", "given together"),
    ("--mark sheets -o set", "given together"),
    ("--key key --mark sheets -o set", "can't be used with"),
    ("--key key --mark sheets --replace Snug", "can't be used with"),
    ("--key key --mark sheets --closed Snug", "can't be used with --closed"),
    ("--key key --closed Snug", "given together"),
    ("--mark sheets --closed Snug", "given together"),
  )

  with_quiz(four_room_inn, key_without_code, "listener: Ann", () => {
    result = run_command("inn {arguments}")
    expect result.exit_code == 2 and result.stdout == "" and result.stderr.contains(says)
    expect read_file("set/plan.txt") is none
  })
}

test "a second key is refused" with scenarios {
  with_quiz(four_room_inn, key_without_code, "listener: Ann\n1. Attic", () => {
    scenarios.write_file("other", "1. Kitchen\n2. Snug")
    scenarios.write_file("dee", "listener: Dee\n1. Kitchen")
    second = each("--key other", "--key=other", "--key key")
    result = run_command("inn --key key --mark sheets {second} --mark dee")
    expect result.exit_code == 2 and result.stdout == "" and result.stderr.contains("--key")
  })
}
