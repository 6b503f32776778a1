// Two chimes in use clash if one is the beginning of the other.
import server/scenarios { CommandResult, run_command }
import ../main { with_plan }

test "chimes in use that can't both be kept are refused" with scenarios {
  with_plan("bells: C5\nroom A: calm, C5 D5 E5\nroom B: calm, C5 D5", () => {
    result = run_command("inn")
    expect result.exit_code == 2 and result.stdout == ""
    expect result.stderr.contains(`the chime of "A" begins with the whole chime of "B"`)
  })
}

test "a clash advises --replace, which ends it for either room" with scenarios {
  stderr = `chimes: the chime of "Snug" begins with the whole chime of "Desk", `
    + "so they can't both be kept: use --replace for one of them\n"
  with_plan("bells: C5 D5 E5\nroom Desk: normal, C5 D5\nroom Snug: calm, C5 D5 - E5\n", () => {
    expect run_command("inn") == CommandResult { exit_code: 2, stderr }
    expect run_command("inn --replace {each("Desk", "Snug")}").exit_code == 0
  })
}

test "a chime in use that's inside another at its very start is still refused" with scenarios {
  text = """
    bells: D5 F5 A5
    room Desk: normal, E5
    room Front door: normal, E5 - C5
    room Kitchen: urgent
    """
  with_plan(text, () => {
    result = run_command("inn")
    expect result.exit_code == 2 and result.stdout == "" and result.stderr.contains("Desk")
  })
}

test "closing a room doesn't end a clash" with scenarios {
  with_plan("bells: C5\nroom A: calm, C5 D5 E5\nroom B: calm, C5 D5", () => {
    result = run_command("inn --closed {each("A", "B")}")
    expect result.exit_code == 2 and result == run_command("inn")
  })
}

test "replacing a chime that begins another ends their clash" with scenarios {
  text = """
    retired: E5 - - G5
    bells: C5
    minimum difference: 5
    room Desk: urgent, E5
    room Front door: normal, E5 - - G5
    room Library: calm, A5 - - F5 - - D5 - - - B4
    retired: D5 D5 - D5 D5 D5 D5
    """
  stdout = """
    Room        Urgency  Status    Chime                      Most like   Difference
    Desk        urgent   replaced  C5 C5 C5 - C5              Front door  6 (rhythm 3, shape 3)
    Front door  normal   kept      E5 - - G5                  Desk        6 (rhythm 3, shape 3)
    Library     calm     kept      A5 - - F5 - - D5 - - - B4  Desk        6 (rhythm 3, shape 3)

    """
  with_plan(text, () => {
    expect run_command("inn --replace Desk") == CommandResult { stdout }
  })
}
