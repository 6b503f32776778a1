// An SVG chart to learn the chimes from. Each room has a card, on which time runs to the right and
// pitch runs upward. A long chime runs over several lines, on a taller card.
part proofs/chart

import markup
import unicode
import ./board { Entry }
import ./chime { Chime, Note }
import ./pitch
import ./plan { Urgency }

const columns = 3
const margin = 16
const card_width = 330
const one_line_card_height = 170

// The part of a card in which the first line of notes is drawn.
const plot_left = 28
const plot_width = 274
const plot_top = 56
const plot_height = 90
const line_gap = 48
const line_height = plot_height + line_gap

// Chimes of up to this many steps share a time scale. With more, notes' names would run together.
const most_shared_steps = 14

// A longer chime has this many steps to a line, which keeps its dots from touching.
const wrapped_steps = 12

// The room for a name, which stops short of the widest urgency.
const name_width = 250.0
const full_name_size = 17.0
const narrow_letters = ascii_set("abcdefghijklnopqrstuvxyz0123456789 ")

table color(urgency: Urgency) -> Str {
  :urgent => "#b3362b"
  :normal => "#2b5f8e"
  :calm   => "#3d7a4e"
}

// `steps` is how many fit on a line. Neither span is ever 0.
data Scale { steps: Int, highest: Int, semitones: Int }

fn last_step(tune: Chime) -> Int { tune.steps.size - 1 }
fn is_long(tune: Chime) -> Bool { last_step(tune) > most_shared_steps }

// There are 120 pitches, and no list has more than 1 << 48 items.
spec fn Scale.has_room_for(self, note: Note) -> Bool {
  1 <= @steps <= most_shared_steps
    and 1 <= @semitones < 120
    and 0 <= note.step < 1 << 48
    and 0 <= @highest - note.pitch <= @semitones
}

fn shared_scale(entries: [Entry]) -> Scale {
  claim every entry in entries {
    every note in entry.chime.notes() { result.has_room_for(note) }
  }

  notes = entries.flat_map(entry => entry.chime.notes())
  pitches = notes.map(note => Int(note.pitch))
  (some(lowest), some(highest)) = (pitches.min(), pitches.max()) else panic("a chime has notes")
  var steps = 1
  for entry in entries {
    if not is_long(entry.chime) { steps = max(steps, last_step(entry.chime)) }
  }

  Scale { steps, highest, semitones: max(highest - lowest, 1) }
}

fn Scale.suited_to(self, tune: Chime) -> Scale {
  if is_long(tune) { Scale { ..self, steps: wrapped_steps } } else { self }
}

// A line ends at the step at which the next begins, and a note there goes on the earlier one.
fn Scale.line_of(self, step: Int) -> Int { max(step - 1, 0) / @steps }

// How far the note is below the top of its line.
fn Scale.depth(self, note: Note) -> Int { (@highest - note.pitch) * plot_height / @semitones }

fn line_top(line: Int) -> Int { plot_top + line * line_height }

fn Scale.place(self, note: Note) -> (Int, Int) {
  line = @line_of(note.step)
  x = plot_left + (note.step - line * @steps) * plot_width / @steps
  (x, line_top(line) + @depth(note))
}

fn Scale.card_height(self, tune: Chime) -> Int {
  one_line_card_height + @line_of(last_step(tune)) * line_height
}

// The whole dot is on the card, below its headings.
spec fn is_on_card(place: (Int, Int), height: Int) -> Bool {
  11 <= place.0 <= card_width - 11 and 44 <= place.1 <= height - 11
}

// A note's name is up to 19 wide, and its dot is 22 tall.
spec fn is_clear_of(earlier: (Int, Int), later: (Int, Int)) -> Bool {
  later.0 - earlier.0 >= 19 or later.1 - earlier.1 >= 22
}

fn Scale.places(self, tune: Chime) -> List<(Int, Int)> {
  spec notes = tune.notes()
  proved require every note in notes { @has_room_for(note) }

  // Each note has a place of its own on the card.
  claim result.size == notes.size
  claim every place in result { is_on_card(place, @card_height(tune)) }
  claim every j in 0..result.size {
    every i in 0..j { is_clear_of(result[i], result[j]) }
  } by {
    later_note_is_clear(self, notes[i], notes[j])
  }

  tune.notes().map(note => @place(note))
}

pub fn svg(entries: [Entry]) -> Text {
  var cards = List<Html>(), height = margin
  if not entries.is_empty() {
    common = shared_scale(entries)
    for row in entries.chunks(columns) {
      var tallest = 0
      for column, entry in row {
        scale = common.suited_to(entry.chime)
        x = margin + column * (card_width + margin)
        cards.push("<g transform='translate({x} {height})'>{card(entry, scale)}</g>\n")
        tallest = max(tallest, scale.card_height(entry.chime))
      }

      height += tallest + margin
    }
  }

  width = margin + columns * (card_width + margin)
  picture: Html = """
    <svg xmlns="http://www.w3.org/2000/svg" viewBox="0 0 {width} {height}" font-family="sans-serif">
    <rect width="{width}" height="{height}" fill="#f3eee3"/>
    {cards}</svg>

    """
  picture.xml()
}

// The points that join the notes, for each line. A gap that doesn't fit runs off the right of one
// line and on from the left of the next, so that its parts add up to its length.
fn trails(notes: [Note], scale: Scale) -> List<Text> {
  var lines = List<Text>(), points = "", previous = notes[0]
  for note in notes {
    for line in scale.line_of(previous.step)..scale.line_of(note.step) {
      steps_to_edge = (line + 1) * scale.steps - previous.step
      fall = scale.depth(note) - scale.depth(previous)
      depth = scale.depth(previous) + fall * steps_to_edge / (note.step - previous.step)
      lines.push("{points}{plot_left + plot_width},{line_top(line) + depth} ")
      points = "{plot_left},{line_top(line + 1) + depth} "
    }

    (x, y) = scale.place(note)
    points += "{x},{y} "
    previous = note
  }

  lines + [points]
}

// The viewer chooses the font, so this allows for a wide one. An em is the font's size.
fn name_size(name: Str) -> F64 {
  narrow = name.bytes.count(byte => narrow_letters.has(byte))
  ems = 0.65 * F64(narrow) + 1.1 * F64(unicode.display_width(name) - narrow)
  if ems * full_name_size <= name_width { return full_name_size }

  // The size is written in tenths, and mustn't be rounded up.
  (10.0 * name_width / ems).floor() / 10.0
}

fn card(entry: Entry, scale: Scale) -> Html {
  proved require every note in entry.chime.notes() { scale.has_room_for(note) }

  ink = color(entry.room.urgency)
  notes = entry.chime.notes()
  var strokes = List<Html>()
  for line, points in trails(notes, scale) {
    // Without a rule between lines, a later note could be taken for a lower one.
    if line > 0 {
      y = line_top(line) - line_gap / 2
      strokes.push(
        "<line x1='0' y1='{y}' x2='{card_width}' y2='{y}' stroke='#ddd5c6' stroke-dasharray='4'/>"
      )
    }

    strokes.push("""
      <polyline points="{points}" fill="none" stroke="{ink}" stroke-width="2" opacity=".4"/>
      """)
  }

  // Dots overlap a little on the tightest scales, so the names are painted after all of them.
  var dots = List<Html>(), note_names = List<Html>()
  for index, (x, y) in scale.places(entry.chime) {
    dots.push("""
      <circle cx="{x}" cy="{y}" r="11" fill="{ink}"/>
      """)
    note_names.push("""
      <text x="{x}" y="{y + 3}" font-size="9" text-anchor="middle" fill="#fff">{pitch.name(notes[index].pitch)}</text>
      """)
  }

  """
    <rect width="{card_width}" height="{scale.card_height(entry.chime)}" rx="8" fill="#fff" stroke="#ddd5c6"/>
    <text x="16" y="28" font-size="{name_size(entry.room.name).to_fixed(1)}" fill="#2b2620">{entry.room.name}</text>
    <text x="{card_width - 16}" y="28" font-size="12" text-anchor="end" fill="{ink}">{entry.room.urgency.name}</text>
    {strokes}
    {dots}
    {note_names}
    """
}
