// Lays out what hangs beneath a line.
part of layout

const slant_lead = 25   // steps down a slant to its words, so that their boxes clear the line above
const slant_tail = 12   // steps that a phrase's slant goes on past its level line
const tie_depth = 38    // from a line down to the dashed tie between two of its hangers
const clause_drop = 38  // from a main clause down to the step that leads to the next
const hook_start = 14   // steps down a slant to where its own hangers branch off

// A hanger that's drawn but not yet placed. It hangs from the origin, and none of it is higher.
type Hung {
  figure: Figure,
  direction: Direction = :slant,  // of the stroke that it hangs by
  tie: Writing? = none,           // the conjunction that joins it to the hanger before
  link_depth: Int? = none,        // if it's a clause, how far down there's nothing but its link
}

// Lengthens the stroke that it hangs by.
fn Hung.lower(edit self, steps: Int) {
  end = @direction.step(origin, steps)
  @figure = @figure.moved(end.x, end.y)
  @figure.draw(origin, end, if @link_depth is none { :solid } else { :dashed })
  @figure.join(end)
  @link_depth = @link_depth.map(depth => depth + steps)
}

// How far past its joint the line above has to stretch. A clause is too low to be in the line's
// way.
fn Hung.reach(self) -> Int {
  if @link_depth is none { max(@figure.bounds().x.high, hanger_inset) } else { hanger_inset }
}

// Where a tie meets a hanger that leaves the line at `joint`.
fn tie_end(joint: Int, direction: Direction) -> Point { direction.step(point(joint, 0), tie_depth) }

// A slant leans over this much of a tie's right end, so the tie's words keep to the left of it.
const tie_overhang = tie_depth

// How far its joint has to be from the one before, for the tie between them to hold its words.
fn Hung.tie_room(self) -> Int {
  words = @tie else return 0
  length = words.steps + padding + tie_overhang

  // A slant moves its end of the tie to the right of its joint, and an upright link doesn't. So at
  // worst the tie begins on a slant, and it only gets that back if it ends on one too.
  tie_end(0, :slant).x + length - tie_end(0, @direction).x
}

fn add_tie(edit drawing: Figure, words: Writing, left: Point, right: Point) {
  drawing.connect(left, right, :dashed)
  drawing.add(words.figure, left.moved((right.x - tie_overhang - left.x - words.steps) / 2, 0))
}

// A cell's hangers and their ties, in place. The line above has to stretch as far as `end`.
type Beneath { figure: Figure, joints: List<Int>, end: Int }

// Slides each hanger right from `start`, until it clears the others and what's `earlier` on its
// line.
fn place_hangers(earlier: Figure, hangers: [Hung], start: Int) -> Beneath {
  var drawing = Figure {}, joints = List<Int>(), end = start
  for index, hung in hangers {
    last_joint = joints.last() else start
    least = max(start + hanger_inset, last_joint + hung.tie_room())
    joint = drawing.room_for(hung.figure, earlier.room_for(hung.figure, least))
    drawing.attach(hung.figure, point(joint, 0))
    if hung.tie is some(words) {
      left = tie_end(last_joint, hangers[index - 1].direction)
      add_tie(edit drawing, words, left, tie_end(joint, hung.direction))
    }

    end = max(end, joint + hung.reach())
    joints.push(joint)
  }

  Beneath { figure: drawing, joints, end }
}

// Whether that hanger is tied to the one before it or the one after.
fn has_tie(hangers: [Hanger], index: Int) -> Bool {
  hangers[index..].first_items(2).any(hanger => hanger.is_tied())
}

// Hangers that are tied together are lowered, so that the tie passes above their words.
fn Layout.hang_all(self, hangers: [Hanger]) -> List<Hung> {
  var all = List<Hung>()
  for index, hanger in hangers {
    var hung = @hang(hanger.shape)
    if hanger.is_tied() { hung.tie = @write(hanger.conjunction, :level) }
    if has_tie(hangers, index) { hung.lower(tie_depth) }
    all.push(hung)
  }

  all
}

fn Layout.hang(self, shape: Shape) -> Hung {
  match shape {
    :slant(place) => Hung { figure: @slant(place) }
    :phrase(place, line) => Hung { figure: @phrase(place, line, slant_tail) }
    :bend(line) => Hung { figure: @phrase(Place {}, line, 0) }
    :clause(link, words, line) => @hang_clause(link, words, line)
  }
}

table direction_of(link: Link) -> Direction {
  :slanted              => :slant
  :straight or :stepped => :down
}

fn Layout.hang_clause(self, link: Link, words: Words, line: Line) -> Hung {
  direction = direction_of(link)
  var drawing = Figure {}, end = origin
  if link is :stepped {
    tread = @shelf(words)
    drawing.draw(origin, point(0, clause_drop), :dashed)
    drawing.attach(tread.figure, point(0, clause_drop))
    end = point(tread.steps, clause_drop)
  } else {
    writing = @write(words, direction)
    end = direction.step(origin, slant_lead + writing.steps)
    drawing.add(writing.figure, direction.step(origin, slant_lead))
    drawing.draw(origin, end, :dashed)
  }

  drawing.attach(@row(line, Ends {}).figure.by_loose_end(), end)
  Hung { figure: drawing, direction, link_depth: end.y }
}

// All that goes on a slant but the slant itself, which has to be at least `steps` long. Whatever
// describes its words is on a hook in `figure`, or else hangs from `foot`, a level line at its end.
type SlantParts { figure: Figure, steps: Int, foot: Figure? }

fn Layout.slant_parts(self, place: Place) -> SlantParts {
  var drawing = Figure {}, joint = hook_start, on_foot = List<Hanger>()
  for index, hanger in place.hangers {
    if has_tie(place.hangers, index) or not fits_hook(hanger) {
      on_foot.push(hanger)
      continue
    }

    hooked = hook(@hang(hanger.shape).figure)
    if not drawing.strokes.is_empty() {
      joint = (drawing.bounds().sum.high + gap - hooked.bounds().sum.low).ceil_div(2)
    }

    drawing.attach(hooked, point(joint, joint))
  }

  writing = @write(place.words, :slant)
  drawing.add(writing.figure, point(slant_lead, slant_lead))
  foot: Figure? = if on_foot.is_empty() {
    none
  } else {
    @row([:place(Place { hangers: on_foot })], Ends {}).figure
  }

  SlantParts { figure: drawing, steps: max(slant_lead + writing.steps, joint) + padding / 2, foot }
}

// Only plain slants go on hooks. A hook for anything wide would be long, and since a fork is as
// wide as it's tall, the two together would double a diagram's size at each level.
fn fits_hook(hanger: Hanger) -> Bool {
  hanger.shape is :slant(place) and not hanger.is_tied() and place.hangers.all(fits_hook)
}

// A hook leaves a slant at a right angle, and is long enough to keep its whole load on that side.
fn hook(load: Figure) -> Figure {
  steps = (load.bounds().difference.high + gap).ceil_div(2)
  var drawing = load.moved(-steps, steps)
  drawing.connect(origin, point(-steps, steps))
  drawing
}

fn Layout.slant(self, place: Place) -> Figure {
  SlantParts { figure, steps, foot } = @slant_parts(place)
  var drawing = figure
  drawing.draw(origin, point(steps, steps))
  if foot is some(row) { branch_off(edit drawing, row, steps) }
  drawing
}

fn Layout.phrase(self, place: Place, line: Line, tail: Int) -> Figure {
  row = @row(line, Ends { left: true }).figure
  SlantParts { figure, steps, foot } = @slant_parts(place)
  depth = max(steps, headroom - row.bounds().y.low)
  end = depth + (if foot is none { tail } else { row.bounds().y.high + 2 * headroom })

  var drawing = figure
  drawing.draw(origin, point(end, end))
  branch_off(edit drawing, row, depth)
  if foot is some(lower_row) { branch_off(edit drawing, lower_row, end) }
  drawing
}

// Adds a level line that leaves the slant at that depth.
fn branch_off(edit drawing: Figure, row: Figure, depth: Int) {
  x = drawing.room_for(row.moved(0, depth), depth)
  drawing.add(row, point(x, depth))
  drawing.connect(point(depth, depth), point(x, depth))
}
