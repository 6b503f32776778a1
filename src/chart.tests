import ./inns { Inn, calm, normal, urgent }
import ./pitch { Pitch }
import ./viewing { view }

test "later notes are to the right, and higher ones are above" {
  picture = svg(Inn([calm("Hall", "C5 G5 - - C5"), urgent("Loft", "G5 - G5")]).entries())
  expect picture.count("<circle") == 5
  expect picture.contains("28,146 96,56 302,146 ") and picture.contains("28,56 165,56 ")
}

test "a single note can be drawn, and a name is escaped" {
  picture = svg(Inn([calm("<Bar & Grill>", "C5")]).entries())
  expect picture.count("<circle") == 1 and picture.contains("&lt;Bar &amp; Grill&gt;")
}

const doorbell = "E5 - G#5 - F#5 - B4 - - - E5 - F#5 - G#5 - E5 - - - "
  + "G#5 - E5 - F#5 - B4 - - - B4 - F#5 - G#5 - E5"

test "a long doorbell leaves every note's name readable" {
  rooms = [
    calm("Front door", doorbell),
    normal("Desk", "F4"),
    urgent("Kitchen", "D5 G5 A5 E5"),
    urgent("Sickroom", "G5 - E5 D5 C5"),
  ]
  cards = view(svg(Inn(rooms).entries())).cards
  expect cards.flat_map(shown => shown.covered_names()) == []
  expect cards[2].circles.map(circle => circle.x) == [28, 96, 165, 233]
  expect cards[3].circles.map(circle => circle.x) == [28, 165, 233, 302]
}

test "a chime of 15 steps takes a second line, and its gap carries over" {
  hall = view(svg(Inn([calm("Hall", "G5{" -".repeat(14)} C5")]).entries())).cards[0]
  expect hall.strokes == [[(28, 56), (302, 128)], [(28, 266), (96, 284)]]
  expect hall.area.height == 308
}

test "quick notes are readable on the tightest shared scale" {
  rooms = [calm("Hall", "C5{" -".repeat(13)} G5"), urgent("Loft", "C#5 C#5 C#5")]
  loft = view(svg(Inn(rooms).entries())).cards[1]
  expect loft.circles.map(circle => circle.x) == [28, 47, 67]
  expect loft.covered_names() == []
}

// These add up to chimes on both sides of 14 steps, and to waits that are longer than a card is
// wide.
table Gap | steps: Int {
  quick   | 1
  even    | 2
  slow    | 4
  pause   | 12
  silence | 31
}

type Moves = List<(Gap, Pitch?)> where it.size <= 20

// A move with no pitch repeats the note, which is when names come closest.
data Sketch { urgency: Urgency, first: Pitch, moves: Moves }

type Sketches = List<Sketch> where 1 <= it.size <= 7

fn entries_from(sketches: Sketches) -> List<Entry> {
  rooms = List.filled_by(sketches.size, index => {
    sketch = sketches[index]
    var bell = sketch.first, steps: List<Pitch?> = [sketch.first]
    for (gap, next) in sketch.moves {
      bell = next else bell
      steps.grow_by(gap.steps - 1, none)
      steps.push(bell)
    }

    inns.room_for("R{index + 1}", sketch.urgency, chime.Chime { steps }.notation())
  })

  Inn(rooms).entries()
}

test "every note can be read on its own room's card" (sketches: Sketches) {
  entries = entries_from(sketches)
  cards = view(svg(entries)).cards
  expect cards.map(shown => shown.headings[0].text) == entries.map(entry => entry.room.name)
  for index, shown in cards {
    written = entries[index].chime.notation()
    expect shown.note_names.map(name => name.text).join(" ") == written.replace(" -", "")
    expect shown.note_names.map(name => (name.x, name.y - 3))
      == shown.circles.map(circle => (circle.x, circle.y))
    expect shown.covered_names() == []
    for circle in shown.circles {
      expect circle.area().fits_in(shown.area.width, shown.area.height)
      expect circle.area().top > shown.headings[0].y + 4
    }
  }
}

test "cards are in reading order, and never overlap" (sketches: Sketches) {
  picture = view(svg(entries_from(sketches)))
  areas = picture.cards.map(shown => shown.area)
  for index, area in areas {
    expect area.fits_in(picture.width, picture.height)
    for earlier in areas[..index] {
      expect earlier.bottom() < area.top
        or (earlier.top == area.top and earlier.right() < area.left)
    }
  }
}

test "the longest chime of up to 14 steps sets the scale for all of those" (sketches: Sketches) {
  entries = entries_from(sketches)
  spans = entries.map(entry => entry.chime.steps.size - 1)
  longest = spans.filter(span => 1 <= span <= 14).max() else 1
  for index, shown in view(svg(entries)).cards {
    if spans[index] > 14 { continue }
    expect shown.area.height == 170
    expect shown.circles.map(circle => circle.x)
      == entries[index].chime.notes().map(note => 28 + 274 * note.step / longest)
  }
}

test "a chime's gaps are in proportion, to within a pixel" (sketches: Sketches) {
  entries = entries_from(sketches)
  for index, shown in view(svg(entries)).cards {
    (notes, distances) = (entries[index].chime.notes(), shown.distances())
    expect distances.size == notes.size
    (span, length) = (notes[notes.size - 1].step, distances[notes.size - 1])
    for at, note in notes {
      expect (distances[at] * span - note.step * length).abs() <= span
    }
  }
}

// The widths here are multiples of the font's size, and were measured in a wide font, DejaVu Sans.
const width_of_normal = 3.504

// The space that's left between a name of that width and the word "normal".
fn clearance(name: Str, width: F64) -> F64 {
  [title, urgency] = view(svg(Inn([normal(name, "C5")]).entries())).cards[0].headings
    else panic("a card has two headings")
  F64(urgency.x) - urgency.size * width_of_normal - (F64(title.x) + title.size * width)
}

test "a wide name stays clear of the urgency" {
  (name, width) = each(("MEADOW WING MORNING ROOM", 16.528), ("WWWWWWWWWWWWWWWWWWWWWWWW", 23.736))
  expect clearance(name, width) >= 4.0
}

test "a short name has the full size" {
  name = each("Snug", "Conference room", "桜の間", "\u{301}")
  heading = "<text x=\"16\" y=\"28\" font-size=\"17.0\" fill=\"#2b2620\">{name}</text>"
  expect svg(Inn([calm(name, "C5")]).entries()).contains(heading)
}

table Glyph | text: Str  | width: F64 {
  capital   | "O"        | 0.788
  widest    | "W"        | 0.989
  small     | "b"        | 0.635
  thin      | "i"        | 0.278
  small_m   | "m"        | 0.975
  small_w   | "w"        | 0.818
  digit     | "0"        | 0.637
  spaced    | "b b"      | 1.588
  accented  | "e\u{301}" | 0.616
  ligature  | "Œ"        | 1.07
  cyrillic  | "Щ"        | 1.094
  ideograph | "桜"       | 1.0
  emoji     | "🔔"       | 1.248
}

type RunLength = Int where 1 <= it <= 60
type Runs = List<(Glyph, RunLength)> where 1 <= it.size <= 4

test "any name is shown whole, and clear of the urgency" (runs: Runs) {
  name = runs.map(((glyph, count)) => glyph.text.repeat(count)).join("")
  expect clearance(name, runs.sum(((glyph, count)) => glyph.width * F64(count))) >= 4.0

  // It doesn't get there by being cut short, or by vanishing.
  title = view(svg(Inn([normal(name, "C5")]).entries())).cards[0].headings[0]
  expect title.text == name
  expect title.size == 17.0 or title.size * F64(name.char_count()) >= 90.0
}
