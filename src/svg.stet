// Writes a page as SVG.
import markup
import ./figure { Stroke }
import ./lettering { font_size }
import ./page { Entry, Page }

// How far a word's letters stand above its line, which keeps their tails inside the word's box.
const text_lift = 9

pub fn render(sheet: Page) -> Text {
  Page { width, height, strokes, entries } = sheet
  image: Html = """
    <svg xmlns="http://www.w3.org/2000/svg" width="{width}" height="{height}" viewBox="0 0 {width} {height}">
    <rect width="{width}" height="{height}" fill="white"/>
    <g stroke="#33415c" stroke-width="2" stroke-linecap="round">
    {strokes.map(render_stroke)}</g>
    <g font-family="Verdana, 'DejaVu Sans', sans-serif" font-size="{font_size}" text-anchor="middle">
    {entries.map(render_entry)}</g>
    </svg>

    """
  image.xml()
}

fn render_stroke(stroke: Stroke) -> Html {
  Stroke { from, to, pen } = stroke
  match pen {
    :solid => "<line x1=\"{from.x}\" y1=\"{from.y}\" x2=\"{to.x}\" y2=\"{to.y}\"/>\n"
    :dashed => "<line x1=\"{from.x}\" y1=\"{from.y}\" x2=\"{to.x}\" y2=\"{to.y}\" stroke-dasharray=\"3 6\"/>\n"
  }
}

// An entry is drawn as if it were level, from (0, 0), and then turned onto its line.
fn render_entry(entry: Entry) -> Html {
  label = entry.label
  content: Html = match entry.content {
    :text(text) => "<text x=\"{label.length() / 2}\" y=\"{-text_lift}\">{text}</text>"
  }

  "<g transform=\"translate({label.start.x} {label.start.y}) rotate({label.direction.degrees})\">{content}</g>\n"
}
