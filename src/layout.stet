// Turns a plan into a figure. Each piece is drawn by itself, and then slid right until it clears
// what's already there, and the line that it's on is stretched to reach it.
import ./figure { Direction, Figure, Label, origin }
import ./geometry { Point, point }
import ./lettering
import ./plan { Divider, Item, Line, Words }
import ./word { Word }

const word_space = 6  // between the boxes of words that share a line
const padding = 10    // at each end of a place's words
const divider_height = 30
const line_spacing = 20  // between lines that aren't attached to each other

// Draws the lines one below another.
pub fn draw(words: [Word], lines: [Line]) -> Figure {
  layout = Layout { rooms: words.map(word => lettering.room_to_write(word.shown())) }
  var drawing = Figure {}
  for line in lines {
    row = layout.row(line).figure
    drawing.add(row, point(0, drawing.bounds().y.high + line_spacing - row.bounds().y.low))
  }

  drawing
}

// `rooms` has the length of each word's box, in pixels.
type Layout { rooms: List<Int> }

// Words in their boxes, which run from the origin for that many steps.
type Writing { figure: Figure, steps: Int }

fn Layout.write(self, words: Words, direction: Direction) -> Writing {
  var written = Figure {}, at = 0
  for index, word in words {
    if index > 0 { at += direction.steps_for(word_space) }
    steps = direction.steps_for(@rooms[word])
    written.labels.push(Label { word, start: direction.step(origin, at), direction, steps })
    at += steps
  }

  Writing { figure: written, steps: at }
}

// One item of a line, drawn but not yet placed. It takes up at least `width` of the line.
type Cell { body: Figure, width: Int }

// A finished line, which starts at the origin.
type Row { figure: Figure, width: Int }

fn Layout.row(self, line: Line) -> Row {
  var drawing = Figure {}, x = 0
  for item in line {
    cell = @cell(item)
    start = drawing.room_for(cell.body, x)
    drawing.add(cell.body, point(start, 0))
    x = start + cell.width
  }

  drawing.draw(origin, point(x, 0))
  Row { figure: drawing, width: x }
}

fn Layout.cell(self, item: Item) -> Cell {
  match item {
    :place(place) => @word_cell(place.words)
    :divider(divider) => divider_cell(divider)
  }
}

fn Layout.word_cell(self, words: Words) -> Cell {
  writing = @write(words, :level)
  Cell { body: writing.figure.moved(padding, 0), width: writing.steps + 2 * padding }
}

fn divider_cell(divider: Divider) -> Cell {
  var body = Figure {}
  match divider {
    :crossing => {
      // It's in two halves, so that no stroke in a diagram ever crosses another.
      body.draw(point(0, -divider_height), origin)
      body.draw(origin, point(0, divider_height / 2))
    }
    :upright => body.draw(point(0, -divider_height), origin)
    :leaning => body.draw(point(-divider_height, -divider_height), origin)
  }

  Cell { body, width: 0 }
}
