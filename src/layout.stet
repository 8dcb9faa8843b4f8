// Turns a plan into a figure. Each piece is drawn by itself, and then slid right until it clears
// what's already there, and the line that it's on is stretched to reach it.
part forks, hangers

import ./figure { Direction, Figure, Label, origin }
import ./geometry { Point, Span, gap, point }
import ./lettering { BlankLength }
import ./plan { Anchor, Branch, Divider, Hanger, Item, Line, Link, Place, Shape, Words }
import ./word { Word }

const word_space = 6  // between the boxes of words that share a line
const padding = 10    // at each end of a place's words
const divider_height = 30
const hanger_inset = 16  // from the start of a place to the first thing that hangs from it
const headroom = 12      // between a line and the top of a line that hangs beneath it
const word_top = 33      // from a line up to where a dashed line that points at its word ends
const introduction_height = 62
const step_height = 16
const stilt_foot = 14
const stilt_clearance = 36   // of post below all that hangs from a raised line
const clause_clearance = 24  // above a clause that hangs by a link
const line_spacing = 20      // between lines that aren't attached to each other

// Draws the lines one below another.
pub fn draw(words: [Word], lines: [Line], blank: BlankLength? = none) -> Figure {
  layout = Layout { rooms: words.map(word => lettering.room_for(word.shown(), blank)) }
  var drawing = Figure {}
  for line in lines {
    row = layout.row(line, Ends {}).figure
    drawing.add(row, point(0, drawing.bounds().y.high + line_spacing - row.bounds().y.low))
  }

  drawing
}

// `rooms` has the length of each word's box, in pixels.
type Layout { rooms: List<Int> }

// Words in their boxes, which run from the origin for that many steps.
type Writing { figure: Figure, steps: Int }

fn Layout.write(self, words: Words, direction: Direction) -> Writing {
  var written = Figure {}, at = 0
  for index, word in words {
    if index > 0 { at += direction.steps_for(word_space) }
    steps = direction.steps_for(@rooms[word])
    written.labels.push(Label { word, start: direction.step(origin, at), direction, steps })
    at += steps
  }

  Writing { figure: written, steps: at }
}

// One item of a line, drawn but not yet placed. It takes up at least `width` of the line.
type Cell {
  body: Figure,
  width: Int,
  hangers: List<Hung> = [],
  replaces_line: Bool = false,
  raised: Span? = none,  // how far left and right its stilts or its small line reach
  anchor: Anchor? = none,
  top: Point = origin,   // where a dashed line from above ends
  landing: Int? = none,  // where such a line meets the cell's own, if it has no words to stop at
}

// Draws a dashed line down to the cell's top.
fn Cell.point_at_top(edit self, from: Point) {
  @body.draw(from, @top, :dashed)
  if @top.y == 0 {
    @body.join(@top)
    @landing = @top.x
  }
}

// A finished line, which starts at the origin.
type Row { figure: Figure, width: Int, raised: Span? }

// The ends of a line at which something else is attached. A fork closes toward those.
type Ends { left: Bool = false, right: Bool = false }

fn Layout.row(self, line: Line, ends: Ends) -> Row {
  var cells = List<Cell>()
  for index, item in line {
    left = ends.left or index > 0
    cells.push(@cell(item, Ends { left, right: ends.right or index < line.size - 1 }))
  }

  settle_heights(edit cells)
  var drawing = Figure {}, x = 0, raised: Span? = none

  // The line itself is kept apart until the end, since everything else is meant to touch it.
  var baseline = Figure {}, baseline_start = 0
  for cell in cells {
    start = drawing.room_for(cell.body, x)
    fitted = fit_cell(drawing, cell, start)

    // Being clear isn't enough, since what's under another raised line seems to hang from it.
    var shift = 0
    if raised is some(earlier) and fitted.raised is some(span) {
      shift = max(earlier.high + gap - span.low, 0)
    }

    drawing.add(fitted.figure, point(shift, 0))
    raised = widened(raised, fitted.raised, shift)
    x = fitted.end + shift
    if cell.replaces_line {
      baseline.draw(point(baseline_start, 0), point(start + shift, 0))
      baseline_start = x
    }
  }

  baseline.draw(point(baseline_start, 0), point(x, 0))
  drawing.add(baseline, origin)
  Row { figure: drawing, width: x, raised }
}

// Widens `reach` to take in `other`, once that has slid right by `shift`.
fn widened(reach: Span?, other: Span?, shift: Int) -> Span? {
  span = other?.moved(shift) else return reach
  span.union(reach else span)
}

// Draws the strokes that have to pass everything else on a line. Sliding changes no heights, so
// their lengths can be settled before it.
fn settle_heights(edit cells: List<Cell>) {
  var top = 0, depth = 0
  for cell in cells {
    bounds = cell.body.bounds()
    top = min(top, bounds.y.low)
    depth = max(depth, bounds.y.high)
    for hung in cell.hangers {
      if hung.link_depth is none { depth = max(depth, hung.figure.bounds().y.high) }
    }
  }

  // Each clause goes below all the rest, so that it can spread out under the whole line.
  for edit cell in cells {
    for edit hung in cell.hangers {
      link_depth = hung.link_depth else continue
      hung.lower(max(depth - link_depth, 0))
      depth = hung.figure.bounds().y.high
    }
  }

  for edit cell in cells {
    match cell.anchor {
      some(:post) => {
        foot = point(0, depth + stilt_clearance)
        var post = Figure { loose_end: foot }
        post.draw(origin, foot)
        cell.hangers.insert(0, Hung { figure: post, direction: :down })
      }
      some(:link(link)) => {
        end = direction_of(link).step(cell.top, top - clause_clearance - cell.top.y)
        cell.point_at_top(end)
        cell.body.loose_end = end
      }
      none => {}
    }
  }
}

// A cell with its hangers, as far left on its line as they can go. Its stretch stops at `end`.
type Fitted { figure: Figure, end: Int, raised: Span? }

// Fits a cell after what's `earlier` on its line, of which its body is clear from `start` on.
fn fit_cell(earlier: Figure, cell: Cell, start: Int) -> Fitted {
  Beneath { figure, joints, end } = place_hangers(earlier, cell.hangers, start)
  x = body_position(cell, start, joints)
  var drawing = figure
  drawing.add(cell.body, point(x, 0))
  Fitted { figure: drawing, end: max(end, x + cell.width), raised: cell.raised?.moved(x) }
}

// Returns where a cell's body goes, given the joints that its hangers hang from. The body is all
// above the line if there are any, and what's clear at `start` is clear further right.
fn body_position(cell: Cell, start: Int, joints: [Int]) -> Int {
  last_joint = joints.last() else return start
  past_joints = last_joint + hanger_inset
  centered = start + max(past_joints - start - cell.width, 0) / 2

  // A dashed line that met the line where something hangs would seem to run straight on through it.
  if cell.landing is some(landing)
      and joints.any(joint => (centered + landing - joint).abs() < gap) {
    past_joints - landing
  } else {
    centered
  }
}

fn Layout.cell(self, item: Item, ends: Ends) -> Cell {
  match item {
    :place(place) => @place_cell(place)
    :divider(divider) => divider_cell(divider)
    :fork(branches) => @fork_cell(branches, ends)
    :stilt(line) => @stilt_cell(line)
    :step(words) => @step_cell(words)
    :ramp(words) => @ramp_cell(words)
  }
}

fn Layout.place_cell(self, place: Place) -> Cell {
  writing = @write(place.words, :level)
  width = max(writing.steps + 2 * padding, 2 * hanger_inset)
  top = point(width / 2, if place.words.is_empty() { 0 } else { -word_top })
  var cell = Cell {
    body: writing.figure.moved(padding, 0),
    width,
    hangers: @hang_all(place.hangers),
    anchor: place.anchor,
    top,
  }

  if not place.introduction.is_empty() {
    shelf = @shelf(place.introduction)
    middle = point(top.x, -introduction_height)
    left = middle.x - shelf.steps / 2
    cell.raised = Span { low: left, high: left + shelf.steps }
    cell.body.add(shelf.figure, point(left, middle.y))
    cell.body.join(middle)
    cell.point_at_top(middle)
  }

  cell
}

// Draws words on a level line of their own.
fn Layout.shelf(self, words: Words) -> Writing {
  writing = @write(words, :level)
  steps = writing.steps + 2 * padding
  var drawing = writing.figure.moved(padding, 0)
  drawing.draw(origin, point(steps, 0))
  Writing { figure: drawing, steps }
}

// The post is long enough to lift the whole raised line over its neighbors' words.
fn Layout.stilt_cell(self, line: Line) -> Cell {
  middle = padding + stilt_foot
  var body = @row(line, Ends {}).figure.by_loose_end().moved(middle, -stilt_foot)
  for x in [middle - stilt_foot, middle + stilt_foot] {
    body.connect(point(middle, -stilt_foot), point(x, 0))
  }

  Cell { body, width: 2 * middle, raised: body.bounds().x }
}

fn Layout.step_cell(self, words: Words) -> Cell {
  tread = @shelf(words)
  var body = tread.figure.moved(0, -step_height)
  body.connect(point(tread.steps, -step_height), point(tread.steps, 0))
  Cell { body, width: tread.steps, replaces_line: true }
}

fn Layout.ramp_cell(self, words: Words) -> Cell {
  writing = @write(words, :slant)
  steps = writing.steps + 2 * padding
  var body = writing.figure.moved(padding, padding - steps)
  body.draw(point(0, -steps), point(steps + slant_tail, slant_tail))
  body.join(point(steps, 0))
  Cell { body, width: steps, replaces_line: true }
}

fn divider_cell(divider: Divider) -> Cell {
  var body = Figure {}
  match divider {
    :crossing => {
      // It's in two halves, so that no stroke in a diagram ever crosses another.
      body.draw(point(0, -divider_height), origin)
      body.draw(origin, point(0, divider_height / 2))
    }
    :upright => body.draw(point(0, -divider_height), origin)
    :leaning => body.draw(point(-divider_height, -divider_height), origin)
    :equals => for y in [-12, -19] { body.draw(point(0, y), point(12, y)) }
  }

  if divider is not :equals { body.join(origin) }
  Cell { body, width: body.bounds().x.high }
}

// Draws a dashed line from the origin, with the words in the middle of it.
fn Layout.dashed_line(self, words: Words, direction: Direction, steps: Int) -> Figure {
  writing = @write(words, direction)
  var drawing = Figure {}
  drawing.add(writing.figure, direction.step(origin, (steps - writing.steps) / 2))
  drawing.connect(origin, direction.step(origin, steps), :dashed)
  drawing
}
