// Puts a diagram on a page, as the finished copy or as the practice copy.
import ./diagram { Diagram }
import ./figure { Figure, Label, Stroke, is_around, is_in, is_on }
import ./geometry { Outline, Point, covers, point }
import ./lettering
import ./word { Word }

const margin = 24
const caption_width = 640  // or the diagram's, if that's more
const caption_gap = 20
const caption_line_height = 32

pub data Page {
  width: Int,
  height: Int,
  strokes: List<Stroke>,
  entries: List<Entry>,
  caption: List<CaptionLine>,
}

// A word's box, and what's in it.
pub data Entry { label: Label, content: Content }

pub type Content = text(Text) | blank | blank_in_parentheses

pub data CaptionLine { middle: Point, text: Text }

pub data Copies { finished: Page, practice: Page }

pub type Version = finished | practice

pub fn Copies.get(self, version: Version) -> read Page {
  match version {
    :finished => @finished
    :practice => @practice
  }
}

// Returns what the practice copy's blanks stand for.
pub fn Copies.answers(self) -> List<Text> {
  @finished.entries.filter_map(entry => if entry.content is :text(text) { text } else { none })
}

// The practice copy has the sentence below its blanks. The finished copy leaves that strip empty,
// so that the two print at the same scale.
pub fn copies(drawn: Diagram) -> Copies {
  claim have_same_geometry(result.finished, result.practice)
  claim result.finished.caption.is_empty()
  claim every entry in result.finished.entries {
    entry.content is :text(text) and text == drawn.words[entry.label.word].shown()
  }

  claim every entry in result.practice.entries {
    if drawn.words[entry.label.word].is_implied {
      entry.content is :blank_in_parentheses
    } else {
      entry.content is :blank
    }
  }

  claim every entry in result.practice.entries {
    diagram.has_room(entry.label, drawn.words[entry.label.word])
  }

  claim result.finished.entries.size == drawn.figure.labels.size
  claim every i, label in drawn.figure.labels {
    result.finished.entries[i].label.word == label.word
  }

  // What was checked is what's on the page, and all of it is inside the margins.
  claim any dx: Int, dy: Int { is_moved_by(drawn.figure, result.practice, dx, dy) }
  claim has_diagram_on_page(result.finished) and has_diagram_on_page(result.practice)

  // So is the sentence, which is centered, and starts below the diagram.
  claim every line in result.practice.caption {
    lettering.printed_width(line.text) + 48 <= result.practice.width
      and line.middle.x == result.practice.width / 2
      and line.middle.y + 24 <= result.practice.height
      and is_all_above(result.practice, line.middle.y - 32)
  }

  bounds = drawn.figure.bounds()
  figure_width = bounds.x.high - bounds.x.low
  lines = wrap(word.as_written(drawn.words), max(caption_width, figure_width))
  width = max(figure_width, widest(lines)) + 2 * margin
  dx = (width - figure_width) / 2 - bounds.x.low
  dy = margin - bounds.y.low
  placed = drawn.figure.moved(dx, dy)
  caption_top = bounds.y.high + dy + caption_gap

  practice = Page {
    width,
    height: caption_top + lines.size * caption_line_height + margin,
    strokes: placed.strokes,
    entries: placed.labels.map(label => Entry {
      label,
      content: blank_for(drawn.words[label.word]),
    }),
    caption: stack(lines, point(width / 2, caption_top)),
  }

  prove is_moved_by(drawn.figure, practice, dx, dy)
  proof stays_within(drawn.figure, bounds, practice, dx, dy)

  entries =
    placed.labels.map(label => Entry { label, content: :text(drawn.words[label.word].shown()) })
  finished = Page { ..practice, entries, caption: [] }
  prove is_moved_by(drawn.figure, finished, dx, dy)
  proof stays_within(drawn.figure, bounds, finished, dx, dy)
  Copies { finished, practice }
}

pub spec fn have_same_geometry(a: Page, b: Page) -> Bool {
  a.width == b.width
    and a.height == b.height
    and a.strokes == b.strokes
    and a.entries.size == b.entries.size
    and every i in 0..a.entries.size { a.entries[i].label == b.entries[i].label }
}

spec fn is_moved_by(drawing: Figure, page: Page, dx: Int, dy: Int) -> Bool {
  page.strokes.size == drawing.strokes.size
    and page.entries.size == drawing.labels.size
    and every i, stroke in drawing.strokes {
      placed = page.strokes[i]
      is_offset(stroke.from, placed.from, dx, dy)
        and is_offset(stroke.to, placed.to, dx, dy)
        and placed.pen == stroke.pen
    }
    and every i, label in drawing.labels {
      placed = page.entries[i].label
      is_offset(label.start, placed.start, dx, dy)
        and placed.direction == label.direction
        and placed.steps == label.steps
    }
}

spec fn is_offset(from: Point, to: Point, dx: Int, dy: Int) -> Bool {
  to.x == from.x + dx and to.y == from.y + dy
}

// Whether a point, in half pixels, is at least 24 pixels from each edge.
spec fn is_on_page(page: Page, x: Int, y: Int) -> Bool {
  48 <= x <= 2 * page.width - 48 and 48 <= y <= 2 * page.height - 48
}

spec fn has_diagram_on_page(page: Page) -> Bool {
  every x: Int, y: Int {
    if is_drawn_at(page, x, y) { is_on_page(page, x, y) }
  }
}

spec fn is_drawn_at(page: Page, x: Int, y: Int) -> Bool {
  (any stroke in page.strokes { is_on(stroke, x, y) })
    or any entry in page.entries { is_in(entry.label, x, y) }
}

spec fn is_all_above(page: Page, level: Int) -> Bool {
  every x: Int, y: Int {
    if is_drawn_at(page, x, y) { y < 2 * level }
  }
}

// An outline around a figure moves with it.
proof fn stays_within(drawing: Figure, bounds: Outline, page: Page, dx: Int, dy: Int) {
  require is_moved_by(drawing, page, dx, dy), is_around(bounds, drawing)
  claim every x: Int, y: Int {
    if is_drawn_at(page, x, y) { covers(bounds, x - 2 * dx, y - 2 * dy) }
  }
}

fn widest(lines: [Text]) -> Int {
  claim every line in lines { lettering.printed_width(line) <= result }

  lines.map(lettering.printed_width).max() else 0
}

// Sets the lines one below another, under `top`.
fn stack(lines: [Text], top: Point) -> List<CaptionLine> {
  List.filled_by(lines.size, i => CaptionLine {
    middle: top.moved(0, (i + 1) * caption_line_height),
    text: lines[i],
  })
}

fn blank_for(hidden: Word) -> Content {
  if hidden.is_implied { :blank_in_parentheses } else { :blank }
}

// A word that's longer than `width` gets a line to itself.
fn wrap(words: [Text], width: Int) -> List<Text> {
  var lines = List<Text>(), used = 0
  for text in words {
    needed = lettering.printed_width(" {text}")
    if lines.is_empty() or used + needed > width {
      lines.push(text)
      used = lettering.printed_width(text)
    } else {
      lines[lines.size - 1].add(" {text}")
      used += needed
    }
  }

  lines
}
