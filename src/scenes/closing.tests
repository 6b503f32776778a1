// Closing rooms with --closed.
import server/scenarios { CommandResult, read_file, read_file_bytes, run_command }
import ../main { heard_in, saved_text, with_plan }

const garden_inn = """
  bells: C5 D5 E5 G5 A5 C6
  minimum difference: 4
  room Front door: normal, E5 - - C5
  room Garden: calm, C5 - G5 - C6 - - A5 - - C6
  room Kitchen: urgent, C5 D5 E5 A5
  room Snug: normal, G5 D5 - G5 C6 - G5
  room Library: calm, C6 - - A5 - - D5 - - - A5 - - C6
  """

const two_room_inn = """
  bells: C5 D5 E5
  minimum difference: 4
  room Rose room: normal, E5 - - C5
  room Snug: calm, G5 - - A5 - - D5
  """

test "a closed room is left out for one run, and is back in the next" with scenarios {
  winter = """
    Room        Urgency  Status  Chime                             Most like   Difference
    Front door  normal   kept    E5 - - C5                         Library     6 (rhythm 3, shape 3)
    Kitchen     urgent   kept    C5 D5 E5 A5                       Snug        6 (rhythm 2, shape 4)
    Snug        normal   kept    G5 D5 - G5 C6 - G5                Kitchen     6 (rhythm 2, shape 4)
    Library     calm     kept    C6 - - A5 - - D5 - - - A5 - - C6  Front door  6 (rhythm 3, shape 3)

    Closed: Garden

    """
  spring = """
    Room        Urgency  Status  Chime                             Most like   Difference
    Front door  normal   kept    E5 - - C5                         Garden      6 (rhythm 3, shape 3)
    Garden      calm     kept    C5 - G5 - C6 - - A5 - - C6        Front door  6 (rhythm 3, shape 3)
    Kitchen     urgent   kept    C5 D5 E5 A5                       Snug        6 (rhythm 2, shape 4)
    Snug        normal   kept    G5 D5 - G5 C6 - G5                Garden      6 (rhythm 3, shape 3)
    Library     calm     kept    C6 - - A5 - - D5 - - - A5 - - C6  Front door  6 (rhythm 3, shape 3)

    """
  marked = """
    Ann: 0 of 8

    Missed:
      Front door: 2 of 2
      Kitchen: 2 of 2
      Snug: 2 of 2
      Library: 2 of 2

    """
  with_plan(garden_inn, () => {
    expect run_command("inn --closed Garden --out set") == CommandResult { stdout: winter }
    expect read_file("set/report.txt") == winter
    expect read_file_bytes("set/rooms/02-garden.wav") is none
    expect heard_in("set/rooms/01-front-door.wav") == "E5 - - C5"
    expect read_file_bytes("set/rooms/05-library.wav") is not none
    for name in ["chart.svg", "quiz/index.html", "answer-key.txt"] {
      text = saved_text("set/{name}")
      expect text.contains("Library") and not text.contains("Garden")
    }

    expect run_command("set/plan.txt") == CommandResult { stdout: spring }
    scenarios.write_file("blank", "listener: Ann\n")
    expect run_command("set/plan.txt --key set/answer-key.txt --mark blank")
      == CommandResult { stdout: marked }
  })
}

test "closed rooms are listed once each, as the plan has them" with scenarios {
  text = """
    bells: C5 D5 E5 G5 A5
    minimum difference: 4
    room Front door: normal, E5 - - C5
    room Rose room: normal, A5 - - F5
    room Kitchen: urgent, C5 D5 E5 A5
    room Bar + Grill: calm, B4 - - F#5 - - B5
    room Desk: normal, G5 - D5
    """
  stdout = """
    Room        Urgency  Status  Chime        Most like   Difference
    Front door  normal   kept    E5 - - C5    Desk        2 (rhythm 1, shape 1)
    Kitchen     urgent   kept    C5 D5 E5 A5  Front door  7 (rhythm 3, shape 4)
    Desk        normal   kept    G5 - D5      Front door  2 (rhythm 1, shape 1)

    These chimes in use were kept, but may be mistaken:
      Front door and Desk differ by only 2 (rhythm 1, shape 1).

    Closed: Rose room, Bar + Grill

    """
  with_plan(text, () => {
    expect run_command("inn --closed 'bar + grill' --closed 'rose  ROOM' --closed 'Rose room'")
      == CommandResult { stdout }
  })
}

test "an open room's chime can be replaced while another room is closed" with scenarios {
  text = """
    bells: C5
    minimum difference: 5
    room Desk: urgent, E5
    room Boathouse: calm, D4 - - - F4 - - - A4
    room Front door: normal, E5 - - G5
    room Library: calm, A5 - - F5 - - D5 - - - B4
    retired: D5 D5 - D5 D5 D5 D5
    """
  stdout = """
    Room        Urgency  Status    Chime                      Most like   Difference
    Desk        urgent   replaced  C5 C5 C5 - C5              Front door  6 (rhythm 3, shape 3)
    Front door  normal   kept      E5 - - G5                  Desk        6 (rhythm 3, shape 3)
    Library     calm     kept      A5 - - F5 - - D5 - - - B4  Desk        6 (rhythm 3, shape 3)

    Closed: Boathouse

    """
  with_plan(text, () => {
    expect run_command("inn --closed Boathouse --replace Desk") == CommandResult { stdout }
  })
}

test "a closed room's chime still rules tunes out, even for the only open room" with scenarios {
  stdout = """
    Left without a chime:
      Cellar (urgent)
        Tried all 25 tunes at that pace: 18 too like another chime, 0 unsafe in an overlap, 7 sharing a beginning.
    More bells, a lower minimum difference or another --seed may help.

    Closed: Bar

    """
  rooms = "room Bar: urgent, C5 C5 C5 C5\nroom Cellar: urgent\n"
  with_plan("bells: C5\nminimum difference: 9\n{rooms}", () => {
    expect run_command("inn --closed Bar -o set") == CommandResult { exit_code: 1, stdout }
    expect read_file("set/plan.txt")?.cut_text("\n\n").1 == rooms
    expect read_file_bytes("set/quiz/question-01.wav") is none
  })
}

test "a bell that's a closed room's whole chime isn't in the tally" with scenarios {
  text = """
    bells: C5 E5
    minimum difference: 11
    room Desk: normal, C5
    room Front door: normal, E5 - - G5 - - A5
    room Library: calm, A5 - - F5 - - D5 - - - B4
    room Kitchen: urgent
    """
  stdout = """
    Room        Urgency  Status  Chime                      Most like   Difference
    Front door  normal   kept    E5 - - G5 - - A5           Library     6 (rhythm 1, shape 5)
    Library     calm     kept    A5 - - F5 - - D5 - - - B4  Front door  6 (rhythm 1, shape 5)

    These chimes in use were kept, but may be mistaken:
      Front door and Library differ by only 6 (rhythm 1, shape 5).

    Left without a chime:
      Kitchen (urgent)
        Tried all 25 tunes at that pace: 25 too like another chime, 0 unsafe in an overlap, 0 sharing a beginning.
    More bells, a lower minimum difference or another --seed may help.

    Closed: Desk

    """
  with_plan(text, () => {
    expect run_command("inn --closed Desk") == CommandResult { exit_code: 1, stdout }
  })
}

test "a room that can't be closed is named, and nothing is saved" with scenarios {
  (arguments, message) = each(
    ("--closed Gardn", `there's no room named "Gardn" to close`),
    ("--closed Attic", `"Attic" has no chime in use, so it can't be closed`),
    ("--closed Snug --replace Snug", `"Snug" can't be given to both --closed and --replace`),
    ("--replace SNUG --closed snug", `"snug" can't be given to both --closed and --replace`),
  )

  with_plan("{garden_inn}\nroom Attic: normal", () => {
    expect run_command("inn --closed Garden {arguments} -o set")
      == CommandResult { exit_code: 2, stderr: "chimes: {message}\n" }
    expect read_file("set/plan.txt") is none
  })
}

test "closing every room is refused, however their names are typed" with scenarios {
  (text, arguments) = each(
    ("bells: C5\nroom A: calm, C5\nroom B: calm, E5", "--closed b --closed A -o set"),
    (two_room_inn, "--closed SNUG --closed 'rose  room'"),
  )

  with_plan(text, () => {
    stderr = "chimes: every room would be closed: leave at least one open\n"
    expect run_command("inn {arguments}") == CommandResult { exit_code: 2, stderr }
    expect read_file("set/plan.txt") is none
  })
}

test "the rooms to replace are checked before those to close" with scenarios {
  with_plan(two_room_inn, () => {
    expect run_command("inn --closed {each("Snug", "Cellar")} --replace 'Rose room' --replace Sung")
      == CommandResult {
        exit_code: 2,
        stderr: "chimes: there's no room named \"Sung\" to replace\n",
      }
  })
}
