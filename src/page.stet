// Puts a diagram on a page, as the finished copy or as the practice copy.
import ./diagram { Diagram }
import ./figure { Figure, Label, Stroke }
import ./geometry { Point, point }
import ./lettering
import ./word { Word }

const margin = 24
const caption_width = 640  // or the diagram's, if that's more
const caption_gap = 20
const caption_line_height = 32

pub data Page {
  width: Int,
  height: Int,
  strokes: List<Stroke>,
  entries: List<Entry>,
  caption: List<CaptionLine>,
}

// A word's box, and what's in it.
pub data Entry { label: Label, content: Content }

pub type Content = text(Text) | blank | blank_in_parentheses

pub data CaptionLine { middle: Point, text: Text }

pub data Copies { finished: Page, practice: Page }

// The practice copy has the sentence below its blanks. The finished copy leaves that strip empty,
// so that the two print at the same scale.
pub fn copies(drawn: Diagram) -> Copies {
  claim have_same_geometry(result.finished, result.practice)
  claim result.finished.caption.is_empty()
  claim every entry in result.finished.entries {
    entry.content is :text(text) and text == drawn.words[entry.label.word].shown()
  }

  claim every entry in result.practice.entries {
    if drawn.words[entry.label.word].is_implied {
      entry.content is :blank_in_parentheses
    } else {
      entry.content is :blank
    }
  }

  claim result.finished.entries.size == drawn.figure.labels.size
  claim every i, label in drawn.figure.labels {
    result.finished.entries[i].label.word == label.word
  }

  bounds = drawn.figure.bounds()
  figure_width = bounds.x.high - bounds.x.low
  lines = wrap(word.as_written(drawn.words), max(caption_width, figure_width))
  width = max(figure_width, lines.map(lettering.printed_width).max() else 0) + 2 * margin
  placed = drawn.figure.moved((width - figure_width) / 2 - bounds.x.low, margin - bounds.y.low)

  var caption = List<CaptionLine>(), y = margin + bounds.y.high - bounds.y.low + caption_gap
  for text in lines {
    y += caption_line_height
    caption.push(CaptionLine { middle: point(width / 2, y), text })
  }

  practice = Page {
    width,
    height: y + margin,
    strokes: placed.strokes,
    entries: placed.labels.map(label => Entry {
      label,
      content: blank_for(drawn.words[label.word]),
    }),
    caption,
  }

  entries =
    placed.labels.map(label => Entry { label, content: :text(drawn.words[label.word].shown()) })
  Copies { finished: Page { ..practice, entries, caption: [] }, practice }
}

spec fn have_same_geometry(a: Page, b: Page) -> Bool {
  a.width == b.width
    and a.height == b.height
    and a.strokes == b.strokes
    and a.entries.size == b.entries.size
    and every i in 0..a.entries.size { a.entries[i].label == b.entries[i].label }
}

fn blank_for(hidden: Word) -> Content {
  if hidden.is_implied { :blank_in_parentheses } else { :blank }
}

// A word that's longer than `width` gets a line to itself.
fn wrap(words: [Text], width: Int) -> List<Text> {
  var lines = List<Text>(), used = 0
  for text in words {
    needed = lettering.printed_width(" {text}")
    if lines.is_empty() or used + needed > width {
      lines.push(text)
      used = lettering.printed_width(text)
    } else {
      lines[lines.size - 1].add(" {text}")
      used += needed
    }
  }

  lines
}
