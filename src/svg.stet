// Writes a page, or a sheet of a lesson, as SVG.
import markup
import ./figure { Direction, Label, Stroke }
import ./geometry { Point, point }
import ./lesson { Lesson }
import ./lettering { font_size }
import ./page { CaptionLine, Entry, Page, Version }
import ./paper { Paper, Turn, room_top, strip_height }
import ./units

// How far a word's letters stand above its line, which keeps their tails inside the word's box.
const text_lift = 9

const parenthesis_inset = 6  // from the end of a blank to the middle of its parenthesis

const number_left = 48      // half an inch from the paper's edge
const number_baseline = 22  // from the top of its strip
const foot_font_size = 14
const foot_baseline = 18  // below the room, which keeps the foot 10 mm from the paper's edge

// A single picture that's no larger than this fits between a browser's margins, on A4 and letter.
const printable_width = 700
const printable_height = 950

// Without this, a browser cuts off a picture that's too wide, and splits one that's too tall.
// Chromium would round 100% up, to just past the margin.
const shrink_rule: Html =
  "<style>@media print \{ svg \{ max-width: 100vw; max-height: 100vh } }</style>\n"

pub fn render(picture: Page) -> Text {
  Page { width, height, .. } = picture
  rule: Html = if width > printable_width or height > printable_height { shrink_rule } else { "" }
  image: Html = """
    <svg xmlns="http://www.w3.org/2000/svg" width="{width}" height="{height}" viewBox="0 0 {width} {height}">
    {rule}<rect width="{width}" height="{height}" fill="white"/>
    {render_drawing(picture)}</svg>

    """
  image.xml()
}

// Writes the sheet at `index`, of the key or of the worksheet.
pub fn render_sheet(lesson: Lesson, index: Int, version: Version) -> Text {
  sheet = lesson.sheets[index]
  tenths = lesson.paper.size_in_tenths(sheet.turn)
  width_mm = units.tenths_to_millimeters_unrounded(tenths.width)
  height_mm = units.tenths_to_millimeters_unrounded(tenths.height)

  // A4 isn't a whole number of pixels, and rounding it to one would scale the pictures.
  width = units.tenths_to_pixels_unrounded(tenths.width).to_fixed(4)
  height = units.tenths_to_pixels_unrounded(tenths.height).to_fixed(4)
  foot = point(
    lesson.paper.width(sheet.turn) / 2,
    room_top + lesson.paper.room(sheet.turn).height + foot_baseline,
  )

  var sentences = List<Html>()
  for offset, corner in sheet.corners {
    at = sheet.first + offset
    sentences.push(render_numbered(at + 1, lesson.pictures[at].get(version), corner))
  }

  image: Html = """
    <svg xmlns="http://www.w3.org/2000/svg" width="{width_mm}mm" height="{height_mm}mm" viewBox="0 0 {width} {height}">
    {page_rule(lesson.paper, sheet.turn)}
    <rect width="{width}" height="{height}" fill="white"/>
    <g font-family="Verdana, 'DejaVu Sans', sans-serif">
    {sentences}<text x="{foot.x}" y="{foot.y}" font-size="{foot_font_size}" text-anchor="middle">Sheet {index + 1} of {lesson.sheets.size}</text>
    </g>
    </svg>

    """
  image.xml()
}

// With margins of its own, a browser would shrink the sheet to fit between them.
table page_rule(paper: Paper, turn: Turn) -> Html {
  :a4     | :upright  => "<style>@page \{ size: A4 portrait; margin: 0 }</style>"
  :a4     | :sideways => "<style>@page \{ size: A4 landscape; margin: 0 }</style>"
  :letter | :upright  => "<style>@page \{ size: letter portrait; margin: 0 }</style>"
  :letter | :sideways => "<style>@page \{ size: letter landscape; margin: 0 }</style>"
}

fn render_numbered(number: Int, picture: Page, corner: Point) -> Html {
  baseline = corner.y - strip_height + number_baseline
  """
    <text x="{number_left}" y="{baseline}" font-size="{font_size}">{number}.</text>
    <g transform="translate({corner.x} {corner.y})">
    {render_drawing(picture)}</g>

    """
}

fn render_drawing(picture: Page) -> Html {
  """
    <g stroke="#33415c" stroke-width="2" stroke-linecap="round">
    {picture.strokes.map(render_stroke)}</g>
    <g font-family="Verdana, 'DejaVu Sans', sans-serif" font-size="{font_size}" text-anchor="middle">
    {picture.entries.map(render_entry)}{picture.caption.map(render_caption)}</g>

    """
}

fn render_stroke(stroke: Stroke) -> Html {
  Stroke { from, to, pen } = stroke
  match pen {
    :solid => "<line x1=\"{from.x}\" y1=\"{from.y}\" x2=\"{to.x}\" y2=\"{to.y}\"/>\n"
    :dashed => "<line x1=\"{from.x}\" y1=\"{from.y}\" x2=\"{to.x}\" y2=\"{to.y}\" stroke-dasharray=\"3 6\"/>\n"
  }
}

// An entry is drawn as if it were level, from (0, 0), and then turned onto its line.
fn render_entry(entry: Entry) -> Html {
  label = entry.label
  content: Html = match entry.content {
    :text(text) => render_text(label.length() / 2, text)
    :blank => render_blank(label)
    :blank_in_parentheses => {
      close = label.length() - parenthesis_inset
      "{render_blank(label)}{render_text(parenthesis_inset, "(")}{render_text(close, ")")}"
    }
  }

  "<g transform=\"translate({label.start.x} {label.start.y}) rotate({label.direction.degrees})\">{content}</g>\n"
}

fn render_text(middle: Int, text: Str) -> Html {
  "<text x=\"{middle}\" y=\"{-text_lift}\">{text}</text>"
}

// A blank is pale enough to write on in pencil.
fn render_blank(label: Label) -> Html {
  top = Direction.level.far
  height = top - Direction.level.near
  "<rect y=\"{-top}\" width=\"{label.length()}\" height=\"{height}\" rx=\"4\" fill=\"#e8edf5\"/>"
}

fn render_caption(line: CaptionLine) -> Html {
  "<text x=\"{line.middle.x}\" y=\"{line.middle.y}\">{line.text}</text>\n"
}
