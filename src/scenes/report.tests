// What a run prints: the table, the warnings, and the rooms that are left out.
import server/scenarios { CommandResult, read_file, run_command }
import ../main { small_inn, with_plan }

test "the report lists kept and new chimes in the plan's order" with scenarios {
  stdout = """
    Room     Urgency  Status  Chime        Most like  Difference
    Door     normal   kept    E5 - C5      Kitchen    6 (rhythm 3, shape 3)
    Kitchen  urgent   new     G5 C5 G5 C5  Door       6 (rhythm 3, shape 3)

    """
  with_plan(small_inn, () => { expect run_command("inn") == CommandResult { stdout } })
}

test "a space still tells two rooms apart, and names stay as they were typed" with scenarios {
  stdout = """
    Room        Urgency  Status  Chime               Most like   Difference
    Blue  room  normal   new     G5 - D5 E5 - C5     Blueroom    6 (rhythm 3, shape 3)
    Blueroom    calm     new     E5 - - C5 - - - G5  Blue  room  6 (rhythm 3, shape 3)

    """
  with_plan("bells: C5 D5 E5 G5\nroom Blue  room: normal\nroom Blueroom: calm", () => {
    expect run_command("inn -o set") == CommandResult { stdout }
    expect read_file("set/plan.txt")?.contains("room Blue  room: normal, ") == true
  })
}

test "a calm room isn't crowded out by one that had another choice" with scenarios {
  text = """
    bells: C5
    minimum difference: 4
    room Snug: normal
    room Library: calm
    retired: E5 - - E5 E5 E5 - - E5 - - E5
    retired: E5 - - E5 - E5 - - E5 - E5 E5
    retired: E5 - - - E5 - - - E5 - - E5
    """
  stdout = """
    Room     Urgency  Status  Chime                        Most like  Difference
    Snug     normal   new     C5 C5 - - C5 - - C5 C5 - C5  Library    6 (rhythm 5, shape 1)
    Library  calm     new     C5 - C5 - C5 - C5 - - - C5   Snug       6 (rhythm 5, shape 1)

    """
  with_plan(text, () => { expect run_command("inn") == CommandResult { stdout } })
}

test "chimes in use that may be mistaken are kept, with a warning" with scenarios {
  text = """
    bells: C5
    minimum difference: 2
    step: 100 ms
    room Quick: urgent, C5 E5 G5 A5
    room High: calm, E5 - A5
    room Low: calm, C5 - G5
    room Doubled: calm, C5 C5 G5 G5
    """
  with_plan(text, () => {
    result = run_command("inn")
    expect result.exit_code == 0
    expect result.stdout.cut_text("\n\n").1 == """
      These chimes in use were kept, but may be mistaken:
        Quick can be imitated if High rings 100 ms after Low.
        High and Low differ by only 0 (rhythm 0, shape 0).
        Doubled can be imitated if Low rings 100 ms after Quick.

      """
  })
}

test "a plan from Windows is read, and its warnings are timed at its own step" with scenarios {
  text = """
    Step: 120 ms
    bells: C5
    minimum difference: 2
    room Kitchen: urgent, C5 E5 G#5 B5
    room Attic: calm, E5 - B5 - - - F4
    room Snug: normal, C5 - G#5 - - - - A4 - -
      Room Bar : URGENT, D5 D5 A5 A5
    room Spa: pool: calm, D5 - A5 - - - F#6 - - F#6

    """
  stdout = """
    Room       Urgency  Status  Chime                      Most like  Difference
    Kitchen    urgent   kept    C5 E5 Ab5 B5               Bar        3 (rhythm 0, shape 3)
    Attic      calm     kept    E5 - B5 - - - F4           Snug       0 (rhythm 0, shape 0)
    Snug       normal   kept    C5 - Ab5 - - - - A4        Attic      0 (rhythm 0, shape 0)
    Bar        urgent   kept    D5 D5 A5 A5                Kitchen    3 (rhythm 0, shape 3)
    Spa: pool  calm     kept    D5 - A5 - - - F#6 - - F#6  Attic      3 (rhythm 1, shape 2)

    These chimes in use were kept, but may be mistaken:
      Kitchen can be imitated if Attic rings 120 ms after Snug.
      Attic and Snug differ by only 0 (rhythm 0, shape 0).
      Bar can be imitated if Spa: pool rings twice, 120 ms apart.

    """
  with_plan("\u{feff}" + text.replace("\n", "\r\n"), () => {
    expect run_command("inn") == CommandResult { stdout }
  })
}

test "a chime that's heard inside others is said to be inside the first of them" with scenarios {
  text = """
    bells: D5
    minimum difference: 1
    room Bar: normal, G4 E5 - - C5
    room Hall: calm, A4 - A4 - E5 - C5
    room Front door: normal, E5 - C5
    room Dining room: calm, G5 - E5 - C5
    """
  stdout = """
    Room         Urgency  Status  Chime              Most like    Difference
    Bar          normal   kept    G4 E5 - - C5       Front door   3 (rhythm 2, shape 1)
    Hall         calm     kept    A4 - A4 - E5 - C5  Dining room  3 (rhythm 1, shape 2)
    Front door   normal   kept    E5 - C5            Dining room  2 (rhythm 1, shape 1)
    Dining room  calm     kept    G5 - E5 - C5       Front door   2 (rhythm 1, shape 1)

    These chimes in use were kept, but may be mistaken:
      Front door can be heard inside Hall.

    """
  with_plan(text, () => { expect run_command("inn") == CommandResult { stdout } })
}

test "a chime that's heard inside another doesn't keep other rooms from theirs" with scenarios {
  text = """
    bells: E5
    room Front door: normal, E5 - C5
    room Dining room: calm, G5 - E5 - C5
    room Kitchen: urgent
    """
  stdout = """
    Room         Urgency  Status  Chime         Most like    Difference
    Front door   normal   kept    E5 - C5       Dining room  2 (rhythm 1, shape 1)
    Dining room  calm     kept    G5 - E5 - C5  Front door   2 (rhythm 1, shape 1)
    Kitchen      urgent   new     E5 E5 E5 E5   Front door   6 (rhythm 3, shape 3)

    These chimes in use were kept, but may be mistaken:
      Front door and Dining room differ by only 2 (rhythm 1, shape 1).
      Front door can be heard inside Dining room.

    """
  with_plan(text, () => { expect run_command("inn") == CommandResult { stdout } })
}

test "rooms that are left out are named, with the reason" with scenarios {
  text = """
    bells: C5
    minimum difference: 9
    room Attic: calm
    room Bar: urgent
    room Cellar: urgent
    room Dairy: calm
    """
  stdout = """
    Room  Urgency  Status  Chime        Most like  Difference
    Bar   urgent   new     C5 C5 C5 C5

    Left without a chime:
      Cellar (urgent)
        Tried all 25 tunes at that pace: 18 too like another chime, 0 unsafe in an overlap, 6 sharing a beginning.
      Attic (calm)
      Dairy (calm)
        Tried all 97 tunes at that pace: 97 too like another chime, 0 unsafe in an overlap, 0 sharing a beginning.
    More bells, a lower minimum difference or another --seed may help.

    """
  with_plan(text, () => {
    expect run_command("inn") == CommandResult { exit_code: 1, stdout }
  })
}

test "the most urgent of the rooms that are left out are listed first" with scenarios {
  text = """
    bells: C5
    minimum difference: 7
    room Library: calm
    room Snug: normal
    room Front door: normal, E5 - - G5 - - A5
    room Desk: urgent, C5 C5 C5 C5
    room Kitchen: urgent
    room Attic: calm
    retired: C5 - - C5
    """
  stdout = """
    Room        Urgency  Status  Chime             Most like   Difference
    Front door  normal   kept    E5 - - G5 - - A5  Desk        6 (rhythm 3, shape 3)
    Desk        urgent   kept    C5 C5 C5 C5       Front door  6 (rhythm 3, shape 3)

    These chimes in use were kept, but may be mistaken:
      Front door and Desk differ by only 6 (rhythm 3, shape 3).

    Left without a chime:
      Kitchen (urgent)
        Tried all 25 tunes at that pace: 18 too like another chime, 0 unsafe in an overlap, 7 sharing a beginning.
      Snug (normal)
        Tried all 245 tunes at that pace: 167 too like another chime, 5 unsafe in an overlap, 73 sharing a beginning.
      Library (calm)
      Attic (calm)
        Tried all 97 tunes at that pace: 62 too like another chime, 0 unsafe in an overlap, 35 sharing a beginning.
    More bells, a lower minimum difference or another --seed may help.

    """
  with_plan(text, () => {
    expect run_command("inn") == CommandResult { exit_code: 1, stdout }
  })
}

test "a room is still left out if each of its tunes would supply a missing note" with scenarios {
  text = """
    bells: C5
    room Front door: normal, E5 - C5
    room Dining room: calm, G5 - E5 - C5 - E5
    room Kitchen: urgent
    """
  stdout = """
    Room         Urgency  Status  Chime              Most like    Difference
    Front door   normal   kept    E5 - C5            Dining room  4 (rhythm 2, shape 2)
    Dining room  calm     kept    G5 - E5 - C5 - E5  Front door   4 (rhythm 2, shape 2)

    These chimes in use were kept, but may be mistaken:
      Front door can be heard inside Dining room.

    Left without a chime:
      Kitchen (urgent)
        Tried all 25 tunes at that pace: 0 too like another chime, 25 unsafe in an overlap, 0 sharing a beginning.
    More bells, a lower minimum difference or another --seed may help.

    """
  with_plan(text, () => {
    expect run_command("inn") == CommandResult { exit_code: 1, stdout }
  })
}

test "if every bell is a whole chime in use, the tally counts the tunes on all" with scenarios {
  text = """
    bells: C5 E5
    minimum difference: 4
    room Desk: normal, C5
    room Bar: calm, E5
    room Kitchen: urgent
    """
  stdout = """
    Room  Urgency  Status  Chime  Most like  Difference
    Desk  normal   kept    C5     Bar        0 (rhythm 0, shape 0)
    Bar   calm     kept    E5     Desk       0 (rhythm 0, shape 0)

    These chimes in use were kept, but may be mistaken:
      Desk and Bar differ by only 0 (rhythm 0, shape 0).

    Left without a chime:
      Kitchen (urgent)
        Tried all 1,248 tunes at that pace: 0 too like another chime, 0 unsafe in an overlap, 1,248 sharing a beginning.
    More bells, a lower minimum difference or another --seed may help.

    """
  with_plan(text, () => {
    expect run_command("inn") == CommandResult { exit_code: 1, stdout }
  })
}
