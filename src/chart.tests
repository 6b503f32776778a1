import ./viewing { view }

fn chart_of(rooms: Str) -> Text {
  svg(board.Board(plan.parse("bells: C5\n{rooms}").rooms, 1).entries)
}

test "later notes are to the right, and higher ones are above" {
  picture = chart_of("room Hall: calm, C5 G5 - - C5\nroom Loft: urgent, G5 - G5")
  expect picture.count("<circle") == 5
  expect picture.contains("28,146 96,56 302,146 ") and picture.contains("28,56 165,56 ")
}

test "a single note can be drawn, and a name is escaped" {
  picture = chart_of("room <Bar & Grill>: calm, C5")
  expect picture.count("<circle") == 1 and picture.contains("&lt;Bar &amp; Grill&gt;")
}

const doorbell = "E5 - G#5 - F#5 - B4 - - - E5 - F#5 - G#5 - E5 - - - "
  + "G#5 - E5 - F#5 - B4 - - - B4 - F#5 - G#5 - E5"

test "a long doorbell leaves every note's name readable" {
  rooms = """
    room Front door: calm, {doorbell}
    room Desk: normal, F4
    room Kitchen: urgent, D5 G5 A5 E5
    room Sickroom: urgent, G5 - E5 D5 C5
    """
  cards = view(chart_of(rooms)).cards
  expect cards.flat_map(shown => shown.covered_names()) == []
  expect cards[2].circles.map(circle => circle.x) == [28, 96, 165, 233]
  expect cards[3].circles.map(circle => circle.x) == [28, 165, 233, 302]
}

test "quick notes are readable on the tightest shared scale" {
  rooms = "room Hall: calm, C5{" -".repeat(13)} G5\nroom Loft: urgent, C#5 C#5 C#5"
  loft = view(chart_of(rooms)).cards[1]
  expect loft.circles.map(circle => circle.x) == [28, 47, 67]
  expect loft.covered_names() == []
}
