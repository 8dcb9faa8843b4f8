// Lays out the forks for joined words.
part of layout

const fork_spread = 68       // the least distance between a fork's branches
const conjunction_room = 34  // beside a fork's dashed line

// A fork's branch, with its line's start measured from that of the top branch.
type Tine { row: Row, start: Point }

// Stacks the branches so that each clears the one above, with room between for its conjunction.
fn Layout.stack(self, branches: [Branch], ends: Ends) -> List<Tine> {
  var tines = List<Tine>()
  for branch in branches {
    row = @row(branch.line, ends)
    bounds = row.figure.bounds()
    var y = 0
    if tines.last() is some(above) {
      to_clear = above.row.figure.bounds().y.high + headroom - bounds.y.low
      to_write = @write(branch.conjunction, :down).steps + 2 * padding

      // An even height keeps the fork's point on a whole pixel.
      y = above.start.y + max(max(to_clear, to_write), fork_spread).round_up(2)
    }

    tines.push(Tine { row, start: point(-bounds.x.low, y) })
  }

  tines
}

// The branches meet in a tip at each end that's attached. Its point is on the stem, and its edges
// spread from there at 45 degrees, to reach the top and bottom branches at its base.
type Tip { point_x: Int, base_x: Int }

// Where one of its edges is at that height. At 0, that's its point.
fn Tip.edge_at(self, y: Int) -> Point { point(@point_x + (@base_x - @point_x).sign() * y.abs(), y) }

// What a fork's branches are fitted into. The first tip has a dashed line across its base, which
// carries the conjunctions.
type Frame {
  left_tip: Tip? = none,
  right_tip: Tip? = none,
  indent: Int = 0,  // to where the branches begin
  width: Int,
}

// `half` is half the fork's height, and so also the length of a tip.
fn Frame.around(tines: [Tine], half: Int, ends: Ends) -> Frame {
  widest = tines.map(tine => tine.start.x + tine.row.figure.bounds().x.high).max()
    else panic("a fork has branches")
  var frame = Frame { width: widest + conjunction_room }
  if ends.left {
    frame.left_tip = Tip { point_x: 0, base_x: half }
    frame.indent = half + conjunction_room
    frame.width = frame.indent + widest + padding
  }

  if ends.right {
    frame.right_tip = Tip { point_x: frame.width + half, base_x: frame.width }
    frame.width += half
  }

  frame
}

// Carries a branch's line out to each tip. With none on the left, the branches begin in a column.
fn Frame.extend_branch(self, edit body: Figure, start: Point, end: Point) {
  if @left_tip is some(tip) {
    body.connect(tip.edge_at(start.y), start)
  } else if start.x > 0 {
    body.draw(point(0, start.y), start)
    body.join(start)
  }

  if @right_tip is some(tip) { body.connect(end, tip.edge_at(end.y)) }
}

// Returns where the dashed line between two branches starts, and which way it runs. That way puts
// its conjunction on the side that's toward the branches.
fn Frame.dashed_line_between(self, upper: Int, lower: Int) -> (Point, Direction) {
  if @left_tip is some(tip) { return (point(tip.base_x, upper), :down) }
  tip = @right_tip else panic("a fork is attached at one end at least")
  (point(tip.base_x, lower), :up)
}

// Draws each tip's edge from the stem to the branch at that height.
fn Frame.draw_edges(self, edit body: Figure, y: Int) {
  if @left_tip is some(tip) { body.connect(tip.edge_at(0), tip.edge_at(y)) }
  if @right_tip is some(tip) { body.connect(tip.edge_at(y), tip.edge_at(0)) }
}

fn Layout.fork_cell(self, branches: [Branch], ends: Ends) -> Cell {
  tines = @stack(branches, ends)
  half = tines[tines.size - 1].start.y / 2
  frame = Frame.around(tines, half, ends)

  var body = Figure {}, raised: Span? = none
  for index, tine in tines {
    start = tine.start.moved(frame.indent, -half)
    body.add(tine.row.figure, start)
    frame.extend_branch(edit body, start, start.moved(tine.row.width, 0))

    // What's raised from any branch counts as raised from the stem too.
    raised = widened(raised, tine.row.raised, start.x)

    if index > 0 {
      above = tines[index - 1].start.y - half
      (from, direction) = frame.dashed_line_between(above, start.y)
      body.add(@dashed_line(branches[index].conjunction, direction, start.y - above), from)
    }
  }

  for y in [-half, half] { frame.draw_edges(edit body, y) }
  Cell { body, width: frame.width, replaces_line: true, raised }
}
