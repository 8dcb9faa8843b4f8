// Turns a plan into a figure. Each piece is drawn by itself, and then slid right until it clears
// what's already there, and the line that it's on is stretched to reach it.
import ./figure { Direction, Figure, Label, origin }
import ./geometry { Point, gap, point }
import ./lettering
import ./plan { Branch, Divider, Hanger, Item, Line, Place, Words }
import ./word { Word }

const word_space = 6  // between the boxes of words that share a line
const padding = 10    // at each end of a place's words
const divider_height = 30
const hanger_inset = 16  // from the start of a place to the first thing that hangs from it
const slant_lead = 25  // steps down a slant to its words, so that their boxes clear the line above
const slant_tail = 12  // steps that a phrase's slant goes on past its level line
const tie_depth = 38  // from a line down to the dashed tie between two of its hangers
const hook_start = 14  // steps down a slant to where its own hangers branch off
const headroom = 12  // between a line and the top of a line that hangs beneath it
const fork_spread = 68  // the least distance between a fork's branches
const conjunction_room = 34  // beside a fork's dashed line
const line_spacing = 20  // between lines that aren't attached to each other

// Draws the lines one below another.
pub fn draw(words: [Word], lines: [Line]) -> Figure {
  layout = Layout { rooms: words.map(word => lettering.room_to_write(word.shown())) }
  var drawing = Figure {}
  for line in lines {
    row = layout.row(line, Ends {}).figure
    drawing.add(row, point(0, drawing.bounds().y.high + line_spacing - row.bounds().y.low))
  }

  drawing
}

// `rooms` has the length of each word's box, in pixels.
type Layout { rooms: List<Int> }

// Words in their boxes, which run from the origin for that many steps.
type Writing { figure: Figure, steps: Int }

fn Layout.write(self, words: Words, direction: Direction) -> Writing {
  var written = Figure {}, at = 0
  for index, word in words {
    if index > 0 { at += direction.steps_for(word_space) }
    steps = direction.steps_for(@rooms[word])
    written.labels.push(Label { word, start: direction.step(origin, at), direction, steps })
    at += steps
  }

  Writing { figure: written, steps: at }
}

// One item of a line, drawn but not yet placed. It takes up at least `width` of the line.
type Cell { body: Figure, width: Int, hangers: List<Hung> = [], replaces_line: Bool = false }

// A hanger that's drawn but not yet placed. `tie` is the conjunction that joins it to the one
// before.
type Hung { figure: Figure, tie: Writing? = none }

// Lengthens the stroke that it hangs by.
fn Hung.lower(edit self, steps: Int) {
  @figure = @figure.moved(steps, steps)
  @figure.draw(origin, point(steps, steps))
}

// A finished line, which starts at the origin.
type Row { figure: Figure, width: Int }

// The ends of a line at which something else is attached. A fork closes toward those.
type Ends { left: Bool = false, right: Bool = false }

fn Layout.row(self, line: Line, ends: Ends) -> Row {
  var drawing = Figure {}, x = 0

  // The line itself is kept apart until the end, since everything else is meant to touch it.
  var baseline = Figure {}, baseline_start = 0
  for index, item in line {
    cell =
      @cell(item, Ends { left: ends.left or index > 0, right: ends.right or index < line.size - 1 })
    start = drawing.room_for(cell.body, x)
    x = add_cell(edit drawing, cell, start)
    if cell.replaces_line {
      baseline.draw(point(baseline_start, 0), point(start, 0))
      baseline_start = x
    }
  }

  baseline.draw(point(baseline_start, 0), point(x, 0))
  drawing.add(baseline, origin)
  Row { figure: drawing, width: x }
}

// Adds a cell whose body is clear from `start` on, and returns where its stretch of the line ends.
fn add_cell(edit drawing: Figure, cell: Cell, start: Int) -> Int {
  var end = start + cell.width, last_joint = start
  for hung in cell.hangers {
    least = if hung.tie is some(tie) {
      last_joint + tie_depth + tie.steps + padding
    } else {
      last_joint
    }

    joint = drawing.room_for(hung.figure, max(start + hanger_inset, least))
    drawing.add(hung.figure, point(joint, 0))
    if hung.tie is some(tie) {
      left = point(last_joint + tie_depth, tie_depth)
      drawing.draw(left, point(joint + tie_depth, tie_depth), :dashed)

      // The second slant leans over the tie's right end, so the words keep to the left of its top.
      drawing.add(tie.figure, left.moved((joint - left.x - tie.steps) / 2, 0))
    }

    end = max(end, joint + hung.figure.bounds().x.high)
    last_joint = joint
  }

  // The words are centered over the places that things hang from.
  body_x = start + max(0, last_joint + hanger_inset - start - cell.width) / 2
  drawing.add(cell.body, point(body_x, 0))
  end
}

fn Layout.cell(self, item: Item, ends: Ends) -> Cell {
  match item {
    :place(place) => @place_cell(place)
    :divider(divider) => divider_cell(divider)
    :fork(branches) => @fork_cell(branches, ends)
  }
}

fn Layout.place_cell(self, place: Place) -> Cell {
  writing = @write(place.words, :level)
  Cell {
    body: writing.figure.moved(padding, 0),
    width: max(writing.steps + 2 * padding, 2 * hanger_inset),
    hangers: @hang_all(place.hangers),
  }
}

// Hangers that are tied together are lowered, so that the tie passes above their words.
fn Layout.hang_all(self, hangers: [Hanger]) -> List<Hung> {
  var all = List<Hung>()
  for index, hanger in hangers {
    var hung = Hung { figure: @hang(hanger) }
    if hanger.is_tied() { hung.tie = @write(hanger.conjunction, :level) }
    if hangers[index..].first_items(2).any(each => each.is_tied()) { hung.lower(tie_depth) }
    all.push(hung)
  }

  all
}

fn divider_cell(divider: Divider) -> Cell {
  var body = Figure {}
  match divider {
    :crossing => {
      // It's in two halves, so that no stroke in a diagram ever crosses another.
      body.draw(point(0, -divider_height), origin)
      body.draw(origin, point(0, divider_height / 2))
    }
    :upright => body.draw(point(0, -divider_height), origin)
    :leaning => body.draw(point(-divider_height, -divider_height), origin)
  }

  Cell { body, width: 0 }
}

// A fork's branch, with its line's start measured from that of the top branch.
type Tine { row: Row, start: Point }

// Stacks the branches so that each clears the one above, with room between for its conjunction.
fn Layout.stack(self, branches: [Branch], ends: Ends) -> List<Tine> {
  var tines = List<Tine>()
  for branch in branches {
    row = @row(branch.line, ends)
    bounds = row.figure.bounds()
    var y = 0
    if tines.last() is some(above) {
      to_clear = above.row.figure.bounds().y.high + headroom - bounds.y.low
      to_write = @write(branch.conjunction, :down).steps + 2 * padding

      // An even height keeps the fork's point on a whole pixel.
      y = above.start.y + max(max(to_clear, to_write), fork_spread).round_up(2)
    }

    tines.push(Tine { row, start: point(-bounds.x.low, y) })
  }

  tines
}

// The branches meet in a point at each end that's attached. The first such end has a dashed line
// across it, which carries the conjunctions.
fn Layout.fork_cell(self, branches: [Branch], ends: Ends) -> Cell {
  tines = @stack(branches, ends)
  half = tines[tines.size - 1].start.y / 2
  left = if ends.left { half + conjunction_room } else { 0 }
  widest = tines.map(tine => tine.start.x + tine.row.figure.bounds().x.high).max()
    else panic("a fork has branches")
  right = left + widest + (if ends.left { padding } else { conjunction_room })
  width = if ends.right { right + half } else { right }

  var body = Figure {}
  for index, tine in tines {
    y = tine.start.y - half
    start = point(left + tine.start.x, y)
    body.add(tine.row.figure, start)
    body.draw(point(if ends.left { y.abs() } else { 0 }, y), start)
    if ends.right {
      body.draw(start.moved(tine.row.width, 0), point(width - y.abs(), y))
    }

    if index == 0 { continue }

    // The conjunction stands on the side of the dashed line that's toward the branches.
    above = tines[index - 1].start.y - half
    body.add(
      @dashed_line(branches[index].conjunction, if ends.left { :down } else { :up }, y - above),
      if ends.left { point(half, above) } else { point(right, y) },
    )
  }

  for y in [-half, half] {
    if ends.left { body.draw(origin, point(half, y)) }
    if ends.right { body.draw(point(right, y), point(width, 0)) }
  }

  Cell { body, width, replaces_line: true }
}

// Draws a dashed line from the origin, with the words in the middle of it.
fn Layout.dashed_line(self, words: Words, direction: Direction, steps: Int) -> Figure {
  writing = @write(words, direction)
  var drawing = Figure {}
  drawing.add(writing.figure, direction.step(origin, (steps - writing.steps) / 2))
  drawing.draw(origin, direction.step(origin, steps), :dashed)
  drawing
}

// Draws something that hangs from the origin. None of it is any higher than that.
fn Layout.hang(self, hanger: Hanger) -> Figure {
  match hanger.shape {
    :slant(place) => {
      Writing { figure, steps } = @slant_words(place)
      var drawing = figure
      drawing.draw(origin, point(steps, steps))
      drawing
    }
    :phrase(place, line) => @phrase(place, line)
  }
}

// Draws all that goes on a slant but the slant itself, which has to be at least `steps` long.
fn Layout.slant_words(self, place: Place) -> Writing {
  var drawing = Figure {}, joint = hook_start
  for group in tied_groups(place.hangers) {
    // A tie needs a level line above it.
    hooked = hook(match group {
      [only] => @hang(only)
      else => @row([:place(Place { hangers: group })], Ends {}).figure
    })

    if not drawing.strokes.is_empty() {
      joint = (drawing.bounds().sum.high + gap - hooked.bounds().sum.low).ceil_div(2)
    }

    drawing.add(hooked, point(joint, joint))
  }

  writing = @write(place.words, :slant)
  drawing.add(writing.figure, point(slant_lead, slant_lead))
  Writing { figure: drawing, steps: max(slant_lead + writing.steps, joint) + padding / 2 }
}

fn tied_groups(hangers: [Hanger]) -> List<List<Hanger>> {
  var groups = List<List<Hanger>>()
  for hanger in hangers {
    if hanger.is_tied() { groups[groups.size - 1].push(hanger) } else { groups.push([hanger]) }
  }

  groups
}

// What describes a word on a slant hangs from a hook, which leaves the slant at a right angle and
// is long enough to keep its whole load on that side.
fn hook(load: Figure) -> Figure {
  steps = (load.bounds().difference.high + gap).ceil_div(2)
  var drawing = load.moved(-steps, steps)
  drawing.draw(origin, point(-steps, steps))
  drawing
}

fn Layout.phrase(self, place: Place, line: Line) -> Figure {
  row = @row(line, Ends { left: true }).figure
  slant = @slant_words(place)
  depth = max(slant.steps, headroom - row.bounds().y.low)
  var drawing = slant.figure
  drawing.draw(origin, point(depth + slant_tail, depth + slant_tail))

  x = drawing.room_for(row.moved(0, depth), depth)
  drawing.add(row, point(x, depth))
  drawing.draw(point(depth, depth), point(x, depth))
  drawing
}
