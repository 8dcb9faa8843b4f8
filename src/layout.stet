// Turns a plan into a figure. Each piece is drawn by itself, and then slid right until it clears
// what's already there, and the line that it's on is stretched to reach it.
part forks, hangers

import ./figure { Direction, Figure, Label, origin }
import ./geometry { Point, gap, point }
import ./lettering
import ./plan { Branch, Divider, Hanger, Item, Line, Place, Words }
import ./word { Word }

const word_space = 6  // between the boxes of words that share a line
const padding = 10    // at each end of a place's words
const divider_height = 30
const hanger_inset = 16  // from the start of a place to the first thing that hangs from it
const headroom = 12      // between a line and the top of a line that hangs beneath it
const line_spacing = 20  // between lines that aren't attached to each other

// Draws the lines one below another.
pub fn draw(words: [Word], lines: [Line]) -> Figure {
  layout = Layout { rooms: words.map(word => lettering.room_to_write(word.shown())) }
  var drawing = Figure {}
  for line in lines {
    row = layout.row(line, Ends {}).figure
    drawing.add(row, point(0, drawing.bounds().y.high + line_spacing - row.bounds().y.low))
  }

  drawing
}

// `rooms` has the length of each word's box, in pixels.
type Layout { rooms: List<Int> }

// Words in their boxes, which run from the origin for that many steps.
type Writing { figure: Figure, steps: Int }

fn Layout.write(self, words: Words, direction: Direction) -> Writing {
  var written = Figure {}, at = 0
  for index, word in words {
    if index > 0 { at += direction.steps_for(word_space) }
    steps = direction.steps_for(@rooms[word])
    written.labels.push(Label { word, start: direction.step(origin, at), direction, steps })
    at += steps
  }

  Writing { figure: written, steps: at }
}

// One item of a line, drawn but not yet placed. It takes up at least `width` of the line.
type Cell { body: Figure, width: Int, hangers: List<Hung> = [], replaces_line: Bool = false }

// A finished line, which starts at the origin.
type Row { figure: Figure, width: Int }

// The ends of a line at which something else is attached. A fork closes toward those.
type Ends { left: Bool = false, right: Bool = false }

fn Layout.row(self, line: Line, ends: Ends) -> Row {
  var drawing = Figure {}, x = 0

  // The line itself is kept apart until the end, since everything else is meant to touch it.
  var baseline = Figure {}, baseline_start = 0
  for index, item in line {
    cell =
      @cell(item, Ends { left: ends.left or index > 0, right: ends.right or index < line.size - 1 })
    start = drawing.room_for(cell.body, x)
    x = add_cell(edit drawing, cell, start)
    if cell.replaces_line {
      baseline.draw(point(baseline_start, 0), point(start, 0))
      baseline_start = x
    }
  }

  baseline.draw(point(baseline_start, 0), point(x, 0))
  drawing.add(baseline, origin)
  Row { figure: drawing, width: x }
}

// Adds a cell whose body is clear from `start` on, and returns where its stretch of the line ends.
fn add_cell(edit drawing: Figure, cell: Cell, start: Int) -> Int {
  var end = start + cell.width, last_joint = start
  for hung in cell.hangers {
    least = if hung.tie is some(tie) {
      last_joint + tie_depth + tie.steps + padding
    } else {
      last_joint
    }

    joint = drawing.room_for(hung.figure, max(start + hanger_inset, least))
    drawing.add(hung.figure, point(joint, 0))
    if hung.tie is some(tie) {
      left = point(last_joint + tie_depth, tie_depth)
      drawing.draw(left, point(joint + tie_depth, tie_depth), :dashed)

      // The second slant leans over the tie's right end, so the words keep to the left of its top.
      drawing.add(tie.figure, left.moved((joint - left.x - tie.steps) / 2, 0))
    }

    end = max(end, joint + hung.figure.bounds().x.high)
    last_joint = joint
  }

  // The words are centered over the places that things hang from.
  body_x = start + max(0, last_joint + hanger_inset - start - cell.width) / 2
  drawing.add(cell.body, point(body_x, 0))
  end
}

fn Layout.cell(self, item: Item, ends: Ends) -> Cell {
  match item {
    :place(place) => @place_cell(place)
    :divider(divider) => divider_cell(divider)
    :fork(branches) => @fork_cell(branches, ends)
  }
}

fn Layout.place_cell(self, place: Place) -> Cell {
  writing = @write(place.words, :level)
  Cell {
    body: writing.figure.moved(padding, 0),
    width: max(writing.steps + 2 * padding, 2 * hanger_inset),
    hangers: @hang_all(place.hangers),
  }
}

fn divider_cell(divider: Divider) -> Cell {
  var body = Figure {}
  match divider {
    :crossing => {
      // It's in two halves, so that no stroke in a diagram ever crosses another.
      body.draw(point(0, -divider_height), origin)
      body.draw(origin, point(0, divider_height / 2))
    }
    :upright => body.draw(point(0, -divider_height), origin)
    :leaning => body.draw(point(-divider_height, -divider_height), origin)
  }

  Cell { body, width: 0 }
}

// Draws a dashed line from the origin, with the words in the middle of it.
fn Layout.dashed_line(self, words: Words, direction: Direction, steps: Int) -> Figure {
  writing = @write(words, direction)
  var drawing = Figure {}
  drawing.add(writing.figure, direction.step(origin, (steps - writing.steps) / 2))
  drawing.draw(origin, direction.step(origin, steps), :dashed)
  drawing
}
