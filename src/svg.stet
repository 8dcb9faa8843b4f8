// Writes a page as SVG.
import markup
import ./figure { Direction, Label, Stroke }
import ./lettering { font_size }
import ./page { CaptionLine, Entry, Page }

// How far a word's letters stand above its line, which keeps their tails inside the word's box.
const text_lift = 9

const parenthesis_inset = 6  // from the end of a blank to the middle of its parenthesis

pub fn render(sheet: Page) -> Text {
  Page { width, height, strokes, entries, caption } = sheet
  image: Html = """
    <svg xmlns="http://www.w3.org/2000/svg" width="{width}" height="{height}" viewBox="0 0 {width} {height}">
    <rect width="{width}" height="{height}" fill="white"/>
    <g stroke="#33415c" stroke-width="2" stroke-linecap="round">
    {strokes.map(render_stroke)}</g>
    <g font-family="Verdana, 'DejaVu Sans', sans-serif" font-size="{font_size}" text-anchor="middle">
    {entries.map(render_entry)}{caption.map(render_caption)}</g>
    </svg>

    """
  image.xml()
}

fn render_stroke(stroke: Stroke) -> Html {
  Stroke { from, to, pen } = stroke
  match pen {
    :solid => "<line x1=\"{from.x}\" y1=\"{from.y}\" x2=\"{to.x}\" y2=\"{to.y}\"/>\n"
    :dashed => "<line x1=\"{from.x}\" y1=\"{from.y}\" x2=\"{to.x}\" y2=\"{to.y}\" stroke-dasharray=\"3 6\"/>\n"
  }
}

// An entry is drawn as if it were level, from (0, 0), and then turned onto its line.
fn render_entry(entry: Entry) -> Html {
  label = entry.label
  content: Html = match entry.content {
    :text(text) => render_text(label.length() / 2, text)
    :blank => render_blank(label)
    :blank_in_parentheses => {
      close = label.length() - parenthesis_inset
      "{render_blank(label)}{render_text(parenthesis_inset, "(")}{render_text(close, ")")}"
    }
  }

  "<g transform=\"translate({label.start.x} {label.start.y}) rotate({label.direction.degrees})\">{content}</g>\n"
}

fn render_text(middle: Int, text: Str) -> Html {
  "<text x=\"{middle}\" y=\"{-text_lift}\">{text}</text>"
}

// A blank is pale enough to write on in pencil.
fn render_blank(label: Label) -> Html {
  top = Direction.level.far
  height = top - Direction.level.near
  "<rect y=\"{-top}\" width=\"{label.length()}\" height=\"{height}\" rx=\"4\" fill=\"#e8edf5\"/>"
}

fn render_caption(line: CaptionLine) -> Html {
  "<text x=\"{line.middle.x}\" y=\"{line.middle.y}\">{line.text}</text>\n"
}
