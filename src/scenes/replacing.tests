// Replacing a chime with --replace, and the retired chimes that it leaves.
import server/scenarios { CommandResult, read_file, read_file_bytes, run_command }
import ../main { heard_in, with_plan }

test "a replaced chime doesn't come back when the saved plan is used" with scenarios {
  set_time_limit(120s)
  text = """
    bells: C5 G5
    minimum difference: 7
    room Front door: normal, E5 - - C5
    room Kitchen: urgent, G5 C5 C5 G5 - C5
    room Snug: normal, C5 G5 - C5 - - C5 - G5 G5
    """
  replaced = """
    Room        Urgency  Status    Chime                      Most like  Difference
    Front door  normal   kept      E5 - - C5                  Snug       9 (rhythm 4, shape 5)
    Kitchen     urgent   replaced  C5 - C5 - C5 C5 C5 G5      Snug       7 (rhythm 3, shape 4)
    Snug        normal   kept      C5 G5 - C5 - - C5 - G5 G5  Kitchen    7 (rhythm 3, shape 4)

    """
  left_out = """
    Room        Urgency  Status  Chime                      Most like   Difference
    Front door  normal   kept    E5 - - C5                  Snug        9 (rhythm 4, shape 5)
    Snug        normal   kept    C5 G5 - C5 - - C5 - G5 G5  Front door  9 (rhythm 4, shape 5)

    Left without a chime:
      Kitchen (urgent)
        Tried all 1,248 tunes at that pace: 1,241 too like another chime, 0 unsafe in an overlap, 7 sharing a beginning.
    More bells, a lower minimum difference or another --seed may help.

    """
  with_plan(text, () => {
    expect run_command("inn --replace Kitchen --out set") == CommandResult { stdout: replaced }
    expect heard_in("set/rooms/02-kitchen.wav") == "C5 - C5 - C5 C5 C5 G5"
    expect run_command("set/plan.txt --replace kitchen --replace KITCHEN --out again")
      == CommandResult { exit_code: 1, stdout: left_out }
    expect read_file("again/plan.txt")?.cut_text("\n\n").1 == """
      room Front door: normal, E5 - - C5
      room Kitchen: urgent
      room Snug: normal, C5 G5 - C5 - - C5 - G5 G5
      retired: G5 C5 C5 G5 - C5
      retired: C5 - C5 - C5 C5 C5 G5

      """
  })
}

test "a chime in use may match a retired one, which changes nothing that rings" with scenarios {
  text = "bells: C5\nroom Door: normal, E5 - C5\nroom Loft: calm, G5 - A5 - - D5\n"
  retired = "retired: E5 - C5\nretired: G5\nretired: A5 - F5\n"
  with_plan(text, () => {
    scenarios.write_file("later", retired + text)
    expect run_command("later -o b") == run_command("inn -o a")
    for name in [
      "chart.svg", "answer-key.txt", "quiz/index.html", "quiz/question-03.wav", "rooms/01-door.wav",
    ] {
      expect read_file_bytes("a/{name}") is some(before) and read_file_bytes("b/{name}") == before
    }

    expect read_file("a/plan.txt") is some(before) and read_file("b/plan.txt") == before + retired
  })
}

test "a room that's unknown or has no chime can't be replaced" with scenarios {
  (name, message) = each(
    ("Snug", `"Snug" has no chime in use to replace`),
    ("Sung", `there's no room named "Sung" to replace`),
  )

  with_plan("bells: C5 D5 E5 G5\nroom Front door: normal, E5 - - C5\nroom Snug: normal", () => {
    expect run_command("inn --replace 'front  door' --replace {name} -o set")
      == CommandResult { exit_code: 2, stderr: "chimes: {message}\n" }
    expect read_file("set/plan.txt") is none
  })
}
