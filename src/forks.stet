// Lays out the forks for joined words.
part of layout

const fork_spread = 68       // the least distance between a fork's branches
const conjunction_room = 34  // beside a fork's dashed line

// A fork's branch, with its line's start measured from that of the top branch.
type Tine { row: Row, start: Point }

// Stacks the branches so that each clears the one above, with room between for its conjunction.
fn Layout.stack(self, branches: [Branch], ends: Ends) -> List<Tine> {
  var tines = List<Tine>()
  for branch in branches {
    row = @row(branch.line, ends)
    bounds = row.figure.bounds()
    var y = 0
    if tines.last() is some(above) {
      to_clear = above.row.figure.bounds().y.high + headroom - bounds.y.low
      to_write = @write(branch.conjunction, :down).steps + 2 * padding

      // An even height keeps the fork's point on a whole pixel.
      y = above.start.y + max(max(to_clear, to_write), fork_spread).round_up(2)
    }

    tines.push(Tine { row, start: point(-bounds.x.low, y) })
  }

  tines
}

// The branches meet in a point at each end that's attached. The first such end has a dashed line
// across it, which carries the conjunctions.
fn Layout.fork_cell(self, branches: [Branch], ends: Ends) -> Cell {
  tines = @stack(branches, ends)
  half = tines[tines.size - 1].start.y / 2
  left = if ends.left { half + conjunction_room } else { 0 }
  widest = tines.map(tine => tine.start.x + tine.row.figure.bounds().x.high).max()
    else panic("a fork has branches")
  right = left + widest + (if ends.left { padding } else { conjunction_room })
  width = if ends.right { right + half } else { right }

  var body = Figure {}, raised: Span? = none
  for index, tine in tines {
    y = tine.start.y - half
    start = point(left + tine.start.x, y)
    body.add(tine.row.figure, start)
    if ends.left {
      body.connect(point(y.abs(), y), start)
    } else if start.x > 0 {
      body.draw(point(0, y), start)
      body.join(start)
    }

    if ends.right {
      body.connect(start.moved(tine.row.width, 0), point(width - y.abs(), y))
    }

    // What's raised from any branch counts as raised from the stem too.
    raised = widened(raised, tine.row.raised, start.x)

    if index == 0 { continue }

    // The conjunction stands on the side of the dashed line that's toward the branches.
    above = tines[index - 1].start.y - half
    body.add(
      @dashed_line(branches[index].conjunction, if ends.left { :down } else { :up }, y - above),
      if ends.left { point(half, above) } else { point(right, y) },
    )
  }

  for y in [-half, half] {
    if ends.left { body.connect(origin, point(half, y)) }
    if ends.right { body.connect(point(right, y), point(width, 0)) }
  }

  Cell { body, width, replaces_line: true, raised }
}
