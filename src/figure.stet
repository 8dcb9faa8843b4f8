// A drawing that's made of straight strokes and the boxes that words go in.
import ./geometry { Outline, Point, covers, point }
import ./sentence { WordId }

pub type Pen = solid | dashed

pub data Stroke { from: Point, to: Point, pen: Pen }

// Whether a point, in half pixels, is on the stroke. One that's askew would count as wider than it
// is.
pub spec fn is_on(stroke: Stroke, x: Int, y: Int) -> Bool {
  is_between(x, 2 * stroke.from.x, 2 * stroke.to.x)
    and is_between(y, 2 * stroke.from.y, 2 * stroke.to.y)
    and is_between(x + y, 2 * (stroke.from.x + stroke.from.y), 2 * (stroke.to.x + stroke.to.y))
    and is_between(x - y, 2 * (stroke.from.x - stroke.from.y), 2 * (stroke.to.x - stroke.to.y))
}

spec fn is_between(value: Int, a: Int, b: Int) -> Bool { a <= value <= b or b <= value <= a }

pub fn Stroke.moved(self, dx: Int, dy: Int) -> Stroke {
  Stroke { ..self, from: @from.moved(dx, dy), to: @to.moved(dx, dy) }
}

// The ways that words can run. A step is (dx, dy), and a word's box reaches from `near` to `far`
// steps above its line. A diagonal step is longer, so both come to a box about 26 pixels tall.
pub table Direction | dx: Int | dy: Int | degrees: Int | near: Int | far: Int {
  level             | 1       | 0       | 0            | 3         | 29
  slant             | 1       | 1       | 45           | 2         | 21
  down              | 0       | 1       | 90           | 3         | 29
  up                | 0       | -1      | -90          | 3         | 29
}

pub fn Direction.step(self, from: Point, steps: Int) -> Point {
  from.moved(@dx * steps, @dy * steps)
}

// Returns enough steps to cover a length in pixels. 7/5 is just under the square root of 2.
pub fn Direction.steps_for(self, pixels: Int) -> Int {
  if self is :slant { (pixels * 5).ceil_div(7) } else { pixels }
}

// A word's box. It stands on a line, from `start` onward.
pub data Label { word: WordId, start: Point, direction: Direction, steps: Int }

// Whether a point, in half pixels, is in the box or on its edge.
pub spec fn is_in(label: Label, x: Int, y: Int) -> Bool {
  right = x - 2 * label.start.x
  down = y - 2 * label.start.y
  match label.direction {
    :level => 0 <= right <= 2 * label.steps and 6 <= -down <= 58
    :slant => 0 <= right + down <= 4 * label.steps and 8 <= right - down <= 84
    :down => 0 <= down <= 2 * label.steps and 6 <= right <= 58
    :up => 0 <= -down <= 2 * label.steps and 6 <= -right <= 58
  }
}

pub fn Label.moved(self, dx: Int, dy: Int) -> Label {
  Label { ..self, start: @start.moved(dx, dy) }
}

// The box's length in pixels, rounded down.
pub fn Label.length(self) -> Int {
  if @direction is :slant { @steps * 1414 / 1000 } else { @steps }
}

pub fn Label.corners(self) -> [Point; 4] {
  end = @direction.step(@start, @steps)
  [
    @above(@start, @direction.near),
    @above(end, @direction.near),
    @above(end, @direction.far),
    @above(@start, @direction.far),
  ]
}

fn Label.above(self, place: Point, steps: Int) -> Point {
  place.moved(@direction.dy * steps, -@direction.dx * steps)
}

pub fn Label.outline(self) -> Outline {
  claim every x: Int, y: Int {
    if is_in(self, x, y) { covers(result, x, y) }
  }

  [a, b, c, d] = @corners()
  Outline.at(a).union(Outline.at(b)).union(Outline.at(c)).union(Outline.at(d))
}

pub fn Stroke.outline(self) -> Outline {
  claim every x: Int, y: Int { is_on(self, x, y) == covers(result, x, y) }

  Outline.at(@from).union(Outline.at(@to))
}

// A figure is drawn around its origin, which is where it's attached to a larger one. If it has a
// `loose_end`, that's the end of a stroke by which it has yet to be attached.
pub data Figure {
  strokes: List<Stroke> = [],
  labels: List<Label> = [],
  joints: List<Point> = [],  // the only places where its strokes may meet
  loose_end: Point? = none,
}

pub const origin = point(0, 0)

pub fn Figure.draw(edit self, from: Point, to: Point, pen: Pen = :solid) {
  if from != to { @strokes.push(Stroke { from, to, pen }) }
}

// Says that strokes are meant to meet there.
pub fn Figure.join(edit self, place: Point) { @joints.push(place) }

// Draws a stroke that meets another at each end.
pub fn Figure.connect(edit self, from: Point, to: Point, pen: Pen = :solid) {
  @draw(from, to, pen)
  @joints.extend([from, to])
}

// Adds `other`, with its origin at `place`.
pub fn Figure.add(edit self, other: Figure, place: Point) {
  claim @labels.size == (old @labels).size + other.labels.size
  claim every i, label in other.labels { @labels[(old @labels).size + i].word == label.word }

  for stroke in other.strokes { @strokes.push(stroke.moved(place.x, place.y)) }
  for label in other.labels { @labels.push(label.moved(place.x, place.y)) }
  for joint in other.joints { @join(joint.moved(place.x, place.y)) }
  if other.loose_end is some(end) { @loose_end = end.moved(place.x, place.y) }
}

// Adds `other`, with its origin joined on at `place`.
pub fn Figure.attach(edit self, other: Figure, place: Point) {
  @add(other, place)
  @join(place)
}

pub fn Figure.moved(self, dx: Int, dy: Int) -> Figure {
  Figure {
    strokes: @strokes.map(stroke => stroke.moved(dx, dy)),
    labels: @labels.map(label => label.moved(dx, dy)),
    joints: @joints.map(joint => joint.moved(dx, dy)),
    loose_end: @loose_end.map(end => end.moved(dx, dy)),
  }
}

// Moves the figure so that its loose end is the origin.
pub fn Figure.by_loose_end(self) -> Figure {
  end = @loose_end else panic("the figure has no loose end")
  Figure { ..@moved(-end.x, -end.y), loose_end: none }
}

fn Figure.lines(self) -> List<Outline> { @strokes.map(stroke => stroke.outline()) }

fn Figure.outlines(self) -> List<Outline> { @lines() + @labels.map(label => label.outline()) }

// A point in half pixels. Unlike an Int, it can be moved any distance.
pub spec data Spot { x: Int, y: Int }

pub spec fn is_around(outline: Outline, drawing: Figure) -> Bool {
  every spot: Spot {
    if has_spot(drawing, spot) { covers(outline, spot.x, spot.y) }
  }
}

pub spec fn has_spot(drawing: Figure, spot: Spot) -> Bool {
  (any stroke in drawing.strokes { is_on(stroke, spot.x, spot.y) })
    or any label in drawing.labels { is_in(label, spot.x, spot.y) }
}

// Returns an outline around the whole figure and its origin.
pub fn Figure.bounds(self) -> Outline {
  claim is_around(result, self)
  claim covers(result, 0, 0)

  var bounds = Outline.at(origin)
  for stroke in @strokes { bounds = bounds.union(stroke.outline()) }
  for label in @labels { bounds = bounds.union(label.outline()) }
  bounds
}

// How far above or below something has to be to slide past. A word's box is only this far from its
// own line, but two lines that close would seem to be joined.
const box_gap = 3
const line_gap = 12

// Returns the first x, from `least` on, where `other` would be clear to the right of this figure.
pub fn Figure.room_for(self, other: Figure, least: Int) -> Int {
  past_lines = geometry.clearance(@lines(), other.lines(), line_gap, least)
  geometry.clearance(@outlines(), other.outlines(), box_gap, past_lines)
}
