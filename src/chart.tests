fn chart_of(rooms: Str) -> Text {
  svg(board.Board(plan.parse("bells: C5\n{rooms}").rooms, 1).entries)
}

test "later notes are to the right, and higher ones are above" {
  picture = chart_of("room Hall: calm, C5 G5 - - C5\nroom Loft: urgent, G5 - G5")
  expect picture.count("<circle") == 5
  expect picture.contains("28,146 96,56 302,146 ") and picture.contains("28,56 165,56 ")
}

test "a single note can be drawn, and a name is escaped" {
  picture = chart_of("room <Bar & Grill>: calm, C5")
  expect picture.count("<circle") == 1 and picture.contains("&lt;Bar &amp; Grill&gt;")
}
