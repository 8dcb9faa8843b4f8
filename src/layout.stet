// Turns a plan into a figure. Each piece is drawn by itself, and then slid right until it clears
// what's already there, and the line that it's on is stretched to reach it.
import ./figure { Direction, Figure, Label, origin }
import ./geometry { gap, point }
import ./lettering
import ./plan { Divider, Hanger, Item, Line, Place, Words }
import ./word { Word }

const word_space = 6  // between the boxes of words that share a line
const padding = 10    // at each end of a place's words
const divider_height = 30
const hanger_inset = 16  // from the start of a place to the first thing that hangs from it
const slant_lead = 25  // steps down a slant to its words, so that their boxes clear the line above
const slant_tail = 12  // steps that a phrase's slant goes on past its level line
const hook_start = 14  // steps down a slant to where its own hangers branch off
const headroom = 12  // between a line and the top of a line that hangs beneath it
const line_spacing = 20  // between lines that aren't attached to each other

// Draws the lines one below another.
pub fn draw(words: [Word], lines: [Line]) -> Figure {
  layout = Layout { rooms: words.map(word => lettering.room_to_write(word.shown())) }
  var drawing = Figure {}
  for line in lines {
    row = layout.row(line).figure
    drawing.add(row, point(0, drawing.bounds().y.high + line_spacing - row.bounds().y.low))
  }

  drawing
}

// `rooms` has the length of each word's box, in pixels.
type Layout { rooms: List<Int> }

// Words in their boxes, which run from the origin for that many steps.
type Writing { figure: Figure, steps: Int }

fn Layout.write(self, words: Words, direction: Direction) -> Writing {
  var written = Figure {}, at = 0
  for index, word in words {
    if index > 0 { at += direction.steps_for(word_space) }
    steps = direction.steps_for(@rooms[word])
    written.labels.push(Label { word, start: direction.step(origin, at), direction, steps })
    at += steps
  }

  Writing { figure: written, steps: at }
}

// One item of a line, drawn but not yet placed. It takes up at least `width` of the line.
type Cell { body: Figure, width: Int, hangers: List<Figure> = [] }

// A finished line, which starts at the origin.
type Row { figure: Figure, width: Int }

fn Layout.row(self, line: Line) -> Row {
  var drawing = Figure {}, x = 0
  for item in line { x = add_cell(edit drawing, @cell(item), x) }

  // The line goes in last, since everything else is meant to touch it.
  drawing.draw(origin, point(x, 0))
  Row { figure: drawing, width: x }
}

// Puts a cell at `least` or further right, and returns where its stretch of the line ends.
fn add_cell(edit drawing: Figure, cell: Cell, least: Int) -> Int {
  start = drawing.room_for(cell.body, least)
  var end = start + cell.width, last_joint = start
  for hanger in cell.hangers {
    last_joint = drawing.room_for(hanger, max(start + hanger_inset, last_joint))
    drawing.add(hanger, point(last_joint, 0))
    end = max(end, last_joint + hanger.bounds().x.high)
  }

  // The words are centered over the places that things hang from.
  body_x = start + max(0, last_joint + hanger_inset - start - cell.width) / 2
  drawing.add(cell.body, point(body_x, 0))
  end
}

fn Layout.cell(self, item: Item) -> Cell {
  match item {
    :place(place) => @place_cell(place)
    :divider(divider) => divider_cell(divider)
  }
}

fn Layout.place_cell(self, place: Place) -> Cell {
  writing = @write(place.words, :level)
  Cell {
    body: writing.figure.moved(padding, 0),
    width: writing.steps + 2 * padding,
    hangers: place.hangers.map(hanger => @hang(hanger)),
  }
}

fn divider_cell(divider: Divider) -> Cell {
  var body = Figure {}
  match divider {
    :crossing => {
      // It's in two halves, so that no stroke in a diagram ever crosses another.
      body.draw(point(0, -divider_height), origin)
      body.draw(origin, point(0, divider_height / 2))
    }
    :upright => body.draw(point(0, -divider_height), origin)
    :leaning => body.draw(point(-divider_height, -divider_height), origin)
  }

  Cell { body, width: 0 }
}

// Draws something that hangs from the origin. None of it is any higher than that.
fn Layout.hang(self, hanger: Hanger) -> Figure {
  match hanger.shape {
    :slant(place) => {
      Writing { figure, steps } = @slant_words(place)
      var drawing = figure
      drawing.draw(origin, point(steps, steps))
      drawing
    }
    :phrase(place, line) => @phrase(place, line)
  }
}

// Draws all that goes on a slant but the slant itself, which has to be at least `steps` long.
fn Layout.slant_words(self, place: Place) -> Writing {
  var drawing = Figure {}, joint = hook_start
  for hanger in place.hangers {
    hooked = hook(@hang(hanger))
    if not drawing.strokes.is_empty() {
      joint = (drawing.bounds().sum.high + gap - hooked.bounds().sum.low).ceil_div(2)
    }

    drawing.add(hooked, point(joint, joint))
  }

  writing = @write(place.words, :slant)
  drawing.add(writing.figure, point(slant_lead, slant_lead))
  Writing { figure: drawing, steps: max(slant_lead + writing.steps, joint) + padding / 2 }
}

// What describes a word on a slant hangs from a hook, which leaves the slant at a right angle and
// is long enough to keep its whole load on that side.
fn hook(load: Figure) -> Figure {
  steps = (load.bounds().difference.high + gap).ceil_div(2)
  var drawing = load.moved(-steps, steps)
  drawing.draw(origin, point(-steps, steps))
  drawing
}

fn Layout.phrase(self, place: Place, line: Line) -> Figure {
  row = @row(line).figure
  slant = @slant_words(place)
  depth = max(slant.steps, headroom - row.bounds().y.low)
  var drawing = slant.figure
  drawing.draw(origin, point(depth + slant_tail, depth + slant_tail))

  x = drawing.room_for(row.moved(0, depth), depth)
  drawing.add(row, point(x, depth))
  drawing.draw(point(depth, depth), point(x, depth))
  drawing
}
