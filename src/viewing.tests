// Reads back what a chart shows, from its SVG alone. Places on a card are from its top left corner.

pub data Area { left: Int, top: Int, width: Int, height: Int }

pub fn Area.right(self) -> Int { @left + @width }
pub fn Area.bottom(self) -> Int { @top + @height }

pub fn Area.overlaps(self, other: Area) -> Bool {
  @left < other.right()
    and other.left < @right()
    and @top < other.bottom()
    and other.top < @bottom()
}

pub fn Area.fits_in(self, width: Int, height: Int) -> Bool {
  @left >= 0 and @top >= 0 and @right() <= width and @bottom() <= height
}

// What has a higher `layer` is painted later, and so on top.
pub data Circle { x: Int, y: Int, radius: Int, layer: Int }
pub data Label { x: Int, y: Int, size: F64, text: Text, layer: Int }

pub fn Circle.area(self) -> Area {
  Area { left: @x - @radius, top: @y - @radius, width: 2 * @radius, height: 2 * @radius }
}

// The headings are the room's name and its urgency, and the strokes join the notes.
pub data Card {
  area: Area,
  headings: List<Label> = [],
  circles: List<Circle> = [],
  note_names: List<Label> = [],
  strokes: List<List<(Int, Int)>> = [],
}

// The ink of the widest note's name, C#5, in a wide font, DejaVu Sans.
fn ink_of(name: Label) -> Area {
  require name.size == 9.0

  Area { left: name.x - 9, top: name.y - 7, width: 19, height: 7 }
}

pub fn Card.covered_names(self) -> List<Text> {
  covered = @note_names.filter(name => {
    @circles.any(circle => circle.layer > name.layer and circle.area().overlaps(ink_of(name)))
      or @note_names.any(other => other.layer > name.layer and ink_of(other).overlaps(ink_of(name)))
  })

  covered.map(name => name.text)
}

// How far to the right the eye has traveled at each circle, as it follows the strokes.
pub fn Card.distances(self) -> List<Int> {
  var found = List<Int>(), traveled = 0
  for stroke in @strokes {
    for index, point in stroke {
      if index > 0 { traveled += point.0 - stroke[index - 1].0 }
      if @circles.get(found.size) is some(next) and point == (next.x, next.y) {
        found.push(traveled)
      }
    }
  }

  found
}

pub data Picture { width: Int, height: Int, cards: List<Card> }

fn attribute(element: Str, name: Str) -> Str {
  from element

  quoted = element.cut_text(" {name}=").1 else panic("<{element} has no {name}")
  if quoted.starts_with("'") { quoted[1..].cut('\'').0 } else { quoted[1..].cut('"').0 }
}

fn whole_number(text: Str) -> Int { text.to_int() else panic("{text} isn't a whole number") }
fn number(element: Str, name: Str) -> Int { whole_number(attribute(element, name)) }

pub fn view(svg: Str) -> Picture {
  parts = svg.split_text("<g").list()
  frame = attribute(parts[0], "viewBox").words().map(whole_number)
  Picture { width: frame[2], height: frame[3], cards: parts[1..].map(group => view_card(group)) }
}

fn view_card(group: Str) -> Card {
  corner = attribute(group, "transform")
    .trim_prefix("translate(")
    .trim_suffix(")")
    .words()
    .map(whole_number)
  (width, height) = (number(group, "width"), number(group, "height"))
  var card = Card { area: Area { left: corner[0], top: corner[1], width, height } }
  for layer, element in group.split('<').list() {
    if element.starts_with("circle") {
      (x, y) = (number(element, "cx"), number(element, "cy"))
      card.circles.push(Circle { x, y, radius: number(element, "r"), layer })
    } else if element.starts_with("polyline") {
      pairs = attribute(element, "points").words().map(pair => pair.split(',').map(whole_number))
      card.strokes.push(pairs.map(pair => (pair[0], pair[1])))
    } else if element.starts_with("text") {
      size = attribute(element, "font-size").to_float() else panic("a size is a number")
      text = element.cut('>').1 else panic("a tag is closed")
      label = Label { x: number(element, "x"), y: number(element, "y"), size, text, layer }
      if card.headings.size < 2 { card.headings.push(label) } else { card.note_names.push(label) }
    }
  }

  card
}
