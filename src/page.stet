// Puts a diagram on a page.
import ./diagram { Diagram }
import ./figure { Label, Stroke }

const margin = 24

pub data Page { width: Int, height: Int, strokes: List<Stroke>, entries: List<Entry> }

// A word's box, and what's in it.
pub data Entry { label: Label, content: Content }

pub type Content = | text(Text)

pub fn finished(drawn: Diagram) -> Page {
  bounds = drawn.figure.bounds()
  placed = drawn.figure.moved(margin - bounds.x.low, margin - bounds.y.low)
  Page {
    width: bounds.x.high - bounds.x.low + 2 * margin,
    height: bounds.y.high - bounds.y.low + 2 * margin,
    strokes: placed.strokes,
    entries: placed.labels.map(label => Entry {
      label,
      content: :text(drawn.words[label.word].shown()),
    }),
  }
}
