// Two chimes in use clash if one is the beginning of the other.
import server/scenarios { CommandResult, run_command }
import ../main { with_plan }

const desk_and_snug = "bells: C5 D5 E5\nroom Desk: normal, C5 D5\nroom Snug: calm, C5 D5 - E5\n"

// The desk's bell is heard inside the doorbell, which is only a clash because it's at the start.
const desk_and_door = """
  bells: D5 F5 A5
  room Desk: normal, E5
  room Front door: normal, E5 - C5
  room Kitchen: urgent
  """

test "a clash is refused with advice, even if one of its rooms is closed" with scenarios {
  (text, longer, shorter) = each(
    ("bells: C5\nroom A: calm, C5 D5 E5\nroom B: calm, C5 D5", "A", "B"),
    (desk_and_snug, "Snug", "Desk"),
    (desk_and_door, "Front door", "Desk"),
  )

  stderr = "chimes: the chime of \"{longer}\" begins with the whole chime of \"{shorter}\", "
    + "so they can't both be kept: use --replace for one of them\n"
  with_plan(text, () => {
    command = each("inn", "inn --closed '{longer}'", "inn --closed '{shorter}'")
    expect run_command(command) == CommandResult { exit_code: 2, stderr }
  })
}

test "replacing either room ends a clash" with scenarios {
  with_plan(desk_and_snug, () => {
    expect run_command("inn --replace {each("Desk", "Snug")}").exit_code == 0
  })
}

test "replacing a chime that begins another ends their clash" with scenarios {
  text = """
    retired: E5 - - G5
    bells: C5
    minimum difference: 5
    room Desk: urgent, E5
    room Front door: normal, E5 - - G5
    room Library: calm, A5 - - F5 - - D5 - - - B4
    retired: D5 D5 - D5 D5 D5 D5
    """
  stdout = """
    Room        Urgency  Status    Chime                      Most like   Difference
    Desk        urgent   replaced  C5 C5 C5 - C5              Front door  6 (rhythm 3, shape 3)
    Front door  normal   kept      E5 - - G5                  Desk        6 (rhythm 3, shape 3)
    Library     calm     kept      A5 - - F5 - - D5 - - - B4  Desk        6 (rhythm 3, shape 3)

    """
  with_plan(text, () => {
    expect run_command("inn --replace Desk") == CommandResult { stdout }
  })
}
