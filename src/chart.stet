// An SVG chart to learn the chimes from. Each room has a card, on which time runs to the right and
// pitch runs upward, on the same scale in every card.
import markup
import unicode
import ./board { Entry }
import ./chime { Note }
import ./pitch
import ./plan { Urgency }

const columns = 3
const margin = 16
const card_width = 330
const card_height = 170

// The part of a card in which the notes are drawn.
const plot_left = 28
const plot_width = 274
const plot_top = 56
const plot_height = 90

// A longer name is squeezed to fit its card.
const roomy_name_chars = 24

table color(urgency: Urgency) -> Str {
  :urgent => "#b3362b"
  :normal => "#2b5f8e"
  :calm   => "#3d7a4e"
}

// Neither span is ever 0.
data Scale { steps: Int, highest: Int, semitones: Int }

fn scale_for(entries: [Entry]) -> Scale {
  notes = entries.flat_map(entry => entry.chime.notes())
  pitches = notes.map(note => Int(note.pitch))
  (some(lowest), some(highest)) = (pitches.min(), pitches.max()) else panic("a chime has notes")
  last_step = notes.map(note => note.step).max() else panic("a chime has notes")
  Scale { steps: max(last_step, 1), highest, semitones: max(highest - lowest, 1) }
}

fn Scale.place(self, note: Note) -> (Int, Int) {
  x = plot_left + note.step * plot_width / @steps
  y = plot_top + (@highest - note.pitch) * plot_height / @semitones
  (x, y)
}

pub fn svg(entries: [Entry]) -> Text {
  var cards = List<Html>()
  if not entries.is_empty() {
    scale = scale_for(entries)
    for index, entry in entries {
      x = margin + index % columns * (card_width + margin)
      y = margin + index / columns * (card_height + margin)
      cards.push("<g transform='translate({x} {y})'>{card(entry, scale)}</g>\n")
    }
  }

  width = margin + columns * (card_width + margin)
  height = margin + entries.size.ceil_div(columns) * (card_height + margin)
  picture: Html = """
    <svg xmlns="http://www.w3.org/2000/svg" viewBox="0 0 {width} {height}" font-family="sans-serif">
    <rect width="{width}" height="{height}" fill="#f3eee3"/>
    {cards}</svg>

    """
  picture.xml()
}

fn card(entry: Entry, scale: Scale) -> Html {
  ink = color(entry.room.urgency)
  var points = "", dots = List<Html>()
  for note in entry.chime.notes() {
    (x, y) = scale.place(note)
    points += "{x},{y} "
    dots.push("""
      <circle cx="{x}" cy="{y}" r="11" fill="{ink}"/>
      <text x="{x}" y="{y + 3}" font-size="9" text-anchor="middle" fill="#fff">{pitch.name(note.pitch)}</text>
      """)
  }

  name_size = 17.0 * min(1.0, F64(roomy_name_chars) / F64(unicode.grapheme_count(entry.room.name)))
  """
    <rect width="{card_width}" height="{card_height}" rx="8" fill="#fff" stroke="#ddd5c6"/>
    <text x="16" y="28" font-size="{name_size.to_fixed(1)}" fill="#2b2620">{entry.room.name}</text>
    <text x="{card_width - 16}" y="28" font-size="12" text-anchor="end" fill="{ink}">{entry.room.urgency.name}</text>
    <polyline points="{points}" fill="none" stroke="{ink}" stroke-width="2" opacity=".4"/>
    {dots}
    """
}
