// Works out a figure's plan from its strokes and boxes alone, for the tests of other modules. It
// shares no code with the layout. Each stroke and word is rubbed out as it's read, so it panics at
// one that's missing, and at one that's left over.
import ./figure { Figure, Label, Pen }
import ./geometry { Outline, Point, Span, point }
import ./plan { Anchor, Branch, Divider, Hanger, Line, Link, Place, Shape, Words }
import ./sentence { WordId }

const sign_size = 26    // An equals sign is shorter than this, and within this of its line.
const word_height = 36  // A dashed line that points at a word ends within this of the word's line.

table Heading | dx: Int | dy: Int {
  right       | 1       | 0
  down_right  | 1       | 1
  down        | 0       | 1
  down_left   | -1      | 1
  left        | -1      | 0
  up_left     | -1      | -1
  up          | 0       | -1
  up_right    | 1       | -1
}

fn heading_of(from: Point, to: Point) -> Heading {
  dx = to.x - from.x
  dy = to.y - from.y
  steps = max(dx.abs(), dy.abs())
  Heading.all.first_where(it => it.dx * steps == dx and it.dy * steps == dy)
    else panic("the stroke from {from} to {to} is askew")
}

fn is_between(place: Point, from: Point, to: Point) -> Bool {
  min(from.x, to.x) <= place.x <= max(from.x, to.x)
    and min(from.y, to.y) <= place.y <= max(from.y, to.y)
    and (place.x - from.x) * (to.y - from.y) == (place.y - from.y) * (to.x - from.x)
}

// The points where a fork opens and closes, and where each branch meets its dashed line.
type Fork { opening: Point?, closing: Point?, branches: List<(Point, Words)> }

// A way through a fork, as the points where its top branch and the chosen one meet its dashed line.
pub data Turn { fork: Point, branch: Point }

// A level line, which is known by its start, or the branch that those turns lead to from it.
pub data Level { start: Point, turns: List<Turn> = [] }

// A stilt, or a small line overhead. `reach` is how far left and right it goes, with all that's on
// it or hangs from that.
pub data Raised { level: Level, reach: Span, is_stilt: Bool }

pub data Tracing { lines: List<Line>, raised: List<Raised> }

type Tracer {
  arms: Map<(Point, Heading, Pen), Point>,  // from each end or junction to the next
  labels: List<Label>,
  forks: List<Fork> = [],
  anchors: List<(Point, Anchor)> = [],  // the ends of posts and links whose lines aren't read yet
  ties: Map<Point, Words> = Map(),      // the right ends of ties whose hangers aren't read yet
  raised: List<Raised> = [],
  // how far left and right each thing went, in the order they were read
  rubbed_out: List<Span> = [],
}

// `roots` has a word from each of the figure's separate lines, in the order to read them.
pub fn trace_figure(drawing: Figure, roots: [WordId]) -> Tracing {
  var tracer = Tracer.of(drawing), lines = List<Line>()
  tracer.take_fork_frames()
  for root in roots {
    label = tracer.labels.first_where(it => it.word == root) else continue
    lines.push(tracer.line(tracer.start_of_trunk(label.start)))
  }

  if tracer.arms.keys().first() is some(arm) { panic("a stray stroke at {arm}") }
  if tracer.labels.first() is some(label) { panic("a stray word: {label}") }
  if not tracer.anchors.is_empty() { panic("a post or a link misses its line: {tracer.anchors}") }
  if not tracer.ties.is_empty() { panic("a tie misses its hanger: {tracer.ties}") }
  Tracing { lines, raised: tracer.raised }
}

fn Tracer.of(drawing: Figure) -> Tracer {
  ends = Set.of(drawing.strokes.flat_map(stroke => [stroke.from, stroke.to])).keys()
  var arms = Map<(Point, Heading, Pen), Point>()
  for stroke in drawing.strokes {
    stops =
      ends.filter(end => is_between(end, stroke.from, stroke.to)).sorted_by(it => (it.x, it.y))
    for i in 1..stops.size {
      arms[(stops[i - 1], heading_of(stops[i - 1], stops[i]), stroke.pen)] = stops[i]
      arms[(stops[i], heading_of(stops[i], stops[i - 1]), stroke.pen)] = stops[i - 1]
    }
  }

  Tracer { arms, labels: drawing.labels }
}

fn Tracer.has(self, at: Point, heading: Heading, pen: Pen = :solid) -> Bool {
  @arms.has((at, heading, pen))
}

// Rubs out a stroke as far as the next junction, and returns that.
fn Tracer.step(edit self, at: Point, heading: Heading, pen: Pen = :solid) -> Point {
  next = @arms.swap_remove((at, heading, pen)) else panic("no {pen} stroke goes {heading} at {at}")
  _ = @arms.swap_remove((next, heading_of(next, at), pen))
  @rubbed_out.push(Span { low: min(at.x, next.x), high: max(at.x, next.x) })
  next
}

// Rubs out a solid stroke to its end, or to `limit`, and returns its ends and junctions.
fn Tracer.run(edit self, from: Point, heading: Heading, limit: Point? = none) -> List<Point> {
  var stops: List<Point> = [from, @step(from, heading)]
  while last_of(stops) != limit and @has(last_of(stops), heading) {
    stops.push(@step(last_of(stops), heading))
  }

  stops
}

fn last_of(stops: [Point]) -> Point { stops[stops.size - 1] }

// Takes the words that stand wholly between two points, in the order that they're read.
fn Tracer.words(edit self, from: Point, to: Point) -> Words {
  found = @labels.filter(label => {
    is_between(label.start, from, to)
      and is_between(label.direction.step(label.start, label.steps), from, to)
  })

  @labels.retain(label => not found.has(label))
  @rubbed_out += found.map(label => label.outline().x)
  found
    .sorted_by(label => label.start.x * label.direction.dx + label.start.y * label.direction.dy)
    .map(label => label.word)
}

// Leaves just each fork's branches, so that its slanting sides aren't taken for hangers.
fn Tracer.take_fork_frames(edit self) {
  junctions = Set.of(@arms.keys().map(arm => arm.0)).keys().sorted_by(at => at.x)
  for at in junctions {
    if @has(at, :left) and @has(at, :up_right) and @has(at, :down_right) {
      branches = @fork_side(at, :up_right, :down_right)
      @forks.push(Fork { opening: at, closing: none, branches })
    } else if @has(at, :up_left) and @has(at, :down_left) and not @has(at, :down_right) {
      branches = @fork_side(at, :up_left, :down_left)
      if branches.size > 1 {
        @forks.push(Fork { opening: none, closing: at, branches })
        continue
      }

      index = @forks.find_last_where(
        fork => fork.opening?.y == at.y and fork.branches[0].0.y == branches[0].0.y
      ) else panic("a fork with no dashed line closes at {at}")
      @forks[index].closing = at
    }
  }
}

// Returns the branches that the dashed line meets, or just the top one if this side has no such
// line.
fn Tracer.fork_side(
  edit self,
  tip: Point,
  upward: Heading,
  downward: Heading,
) -> List<(Point, Words)> {
  var at = last_of(@run(tip, upward))
  var branches: List<(Point, Words)> = [(at, [])]
  bottom = last_of(@run(tip, downward))
  if not @has(at, :down, :dashed) { return branches }

  while at != bottom {
    next = @step(at, :down, :dashed)
    branches.push((next, @words(at, next)))
    side = point(tip.x + upward.dx * (next.y - tip.y).abs(), next.y)
    if side != next { _ = @run(side, heading_of(side, next), next) }
    at = next
  }

  branches
}

// Returns the left end of the level line through `place`, or the point of a fork that it begins
// with.
fn Tracer.start_of(self, place: Point) -> Point {
  var at = place
  loop {
    if @forks.first_where(fork => fork.closing == at) is some(fork) {
      at = fork.opening else return at
    }

    at = @arms.get((at, :left, :solid)) else return at
  }
}

// Returns the start of the stretch of level line that's at `place`, or just below it.
fn Tracer.stretch_under(self, place: Point) -> Point {
  for (from, heading, pen), to in @arms {
    if heading is :right
        and pen is :solid
        and from.x <= place.x < to.x
        and 0 <= from.y - place.y < word_height {
      return from
    }
  }

  panic("there's no line under {place}")
}

// Goes back from a fork's branch to the line that the fork is on.
fn Tracer.start_of_trunk(self, place: Point) -> Point {
  start = @start_of(@stretch_under(place))
  fork = @forks.first_where(it => it.branches.any(branch => @start_of(branch.0) == start))
    else return start
  @start_of(fork.opening else fork.closing else panic("a fork has a point"))
}

fn Tracer.branches(edit self, fork: Fork, stem: Level) -> List<Branch> {
  var branches = List<Branch>()
  for (at, conjunction) in fork.branches {
    level = Level { ..stem, turns: stem.turns + [Turn { fork: fork.branches[0].0, branch: at }] }
    branches.push(Branch { conjunction, line: @line_on(level, @start_of(at), fork.closing) })
  }

  branches
}

fn Tracer.line(edit self, start: Point) -> Line { @line_on(Level { start }, start, none) }

// Reads a level line from `start` to its end, or to `limit`.
fn Tracer.line_on(edit self, level: Level, start: Point, limit: Point?) -> Line {
  var line: Line = [], at = start, has_stem = false
  if @forks.first_where(it => it.closing == start) is some(fork) {
    line.push(:fork(@branches(fork, level)))
    has_stem = true
  } else if @has(start, :up) {
    corner = @step(start, :up)
    line.push(:step(@words(@step(corner, :left), corner)))
  } else if @has(start, :up_left) {
    line.push(:ramp(@words(@step(start, :up_left), @step(start, :down_right))))
  }

  loop {
    stops = @run(at, :right, limit)
    fork = @forks.first_where(it => it.opening == last_of(stops))
    line += @items(level, stops, starts_with_stem: has_stem, ends_with_stem: fork is not none)
    some(opened) = fork else return line
    line.push(:fork(@branches(opened, level)))
    at = opened.closing else return line
    has_stem = false
  }
}

// Reads an unbroken length of level line. A stretch with nothing on it is a place only if it's a
// fork's stem.
fn Tracer.items(
  edit self,
  level: Level,
  stops: [Point],
  starts_with_stem: Bool,
  ends_with_stem: Bool,
) -> Line {
  signs = @take_equals_signs(stops[0], last_of(stops))
  var line: Line = [], from = stops[0], hangers = List<Hanger>()
  for at in (signs + stops).sorted_by(it => it.x) {
    if @hanger(at) is some(hanger) { hangers.push(hanger) }
    item = if signs.has(at) { :divider(:equals) } else { @item_on(level, at) else continue }
    place = @place(level, from, at, replace(edit hangers, []))
    if place != Place {} or (starts_with_stem and line.is_empty()) { line.push(:place(place)) }
    line.push(item)
    from = at
  }

  place = @place(level, from, last_of(stops), hangers)
  if place != Place {} or ends_with_stem or (starts_with_stem and line.is_empty()) {
    line.push(:place(place))
  }

  line
}

// Whether a short level stroke starts here, and carries on no line.
fn Tracer.starts_bar(self, at: Point) -> Bool {
  end = @arms.get((at, :right, :solid)) else return false
  end.x - at.x < sign_size and not @has(at, :left) and not @has(end, :right)
}

// Returns the point on the line below each.
fn Tracer.take_equals_signs(edit self, from: Point, to: Point) -> List<Point> {
  bars = @arms.keys().filter(((at, heading, _)) => {
    heading is :right and from.x < at.x < to.x and 0 < from.y - at.y < sign_size and @starts_bar(at)
  })

  for (at, _, _) in bars {
    if bars.count(bar => bar.0.x == at.x) != 2 { panic("half an equals sign at {at}") }
    _ = @step(at, :right)
  }

  Set.of(bars.map(bar => point(bar.0.x, from.y))).keys()
}

// Reads the divider or the stilt that stands at a point of a level line.
fn Tracer.item_on(edit self, level: Level, at: Point) -> plan.Item? {
  if @has(at, :up_right) { return :stilt(@stilt(level, at)) }
  if @has(at, :up_left) {
    _ = @step(at, :up_left)
    return :divider(:leaning)
  }

  if not @has(at, :up) { return none }
  _ = @step(at, :up)
  if not @has(at, :down) { return :divider(:upright) }
  _ = @step(at, :down)
  :divider(:crossing)
}

fn Tracer.stilt(edit self, level: Level, left_foot: Point) -> Line {
  first = @rubbed_out.size
  apex = @step(left_foot, :up_right)
  if @step(apex, :down_right).y != left_foot.y { panic("the stilt at {apex} has a short foot") }
  top = last_of(@run(apex, :up))
  @anchors.push((top, :post))
  line = @line(@start_of(top))
  @raised.push(Raised { level, reach: @reach_since(first), is_stilt: true })
  line
}

// How far left and right things have gone, from the one that was rubbed out at that index on.
fn Tracer.reach_since(self, first: Int) -> Span {
  var reach = @rubbed_out[first]
  for span in @rubbed_out[first..] { reach = reach.union(span) }
  reach
}

fn Tracer.place(
  edit self,
  level: Level,
  from: Point,
  to: Point,
  take hangers: List<Hanger>,
) -> Place {
  // A dashed line from above has to end over the words, or on the line if there are none.
  boxes = @labels.filter(label => is_between(label.start, from, to)).map(label => label.outline())
  var target = Outline.at(from).union(Outline.at(to))
  if boxes.first() is some(first) {
    target = copy first
    for box in boxes { target = target.union(box) }
    target.y = geometry.Span { low: from.y - word_height, high: target.y.low }
  }

  var place = Place { words: @words(from, to), hangers }
  if @anchors.find_where(((at, anchor)) => if anchor is :post {
    is_between(at, from, to)
  } else {
    is_in(target, at)
  }) is some(index) {
    place.anchor = @anchors.remove(index).1
  }

  if @arms.keys().first_where(arm => arm.1 is :up and arm.2 is :dashed and is_in(target, arm.0))
      is some(arm) {
    start = @rubbed_out.size
    middle = @step(arm.0, :up, :dashed)
    place.introduction = @words(@step(middle, :left), @step(middle, :right))
    @raised.push(Raised { level, reach: @reach_since(start), is_stilt: false })
  }

  place
}

fn is_in(area: Outline, place: Point) -> Bool {
  area.x.low < place.x < area.x.high and area.y.low <= place.y <= area.y.high
}

// Reads what hangs from a point of a level line.
fn Tracer.hanger(edit self, at: Point) -> Hanger? {
  if @has(at, :down_right) { return @slant(at) }
  if @has(at, :down_right, :dashed) { return @linked_clause(at, :down_right) }
  if @has(at, :down, :dashed) { return @linked_clause(at, :down) }
  none
}

// Notes any tie to the next hanger, and returns the words on the tie from the one before.
fn Tracer.tie(edit self, stops: [Point]) -> Words {
  var conjunction: Words = []
  for at in stops {
    if @ties.swap_remove(at) is some(words) { conjunction = words }
    if @has(at, :right, :dashed) {
      end = @step(at, :right, :dashed)
      @ties[end] = @words(at, end)
    }
  }

  conjunction
}

fn Tracer.slant(edit self, top: Point) -> Hanger {
  stops = @run(top, :down_right)
  foot = last_of(stops)
  conjunction = @tie(stops)
  var place = Place { words: @words(top, foot) }, lines = List<(Point, Line)>()
  for at in stops[1..] {
    if @has(at, :down_left) { place.hangers.push(@slant(@step(at, :down_left))) }
    if @has(at, :right) { lines.push((at, @line(at))) }
  }

  // A level line at the very foot of a slant with words only holds what describes them.
  if not place.words.is_empty() and lines.last() is some((at, line)) and at == foot {
    [:place(Place { words: [], hangers, introduction: [], anchor: none })] =
      line else panic("the foot at {at} holds more than hangers")
    place.hangers = interleaved(place.hangers, hangers)
    _ = lines.pop()
  }

  shape: Shape = match lines {
    [] => :slant(place)
    [(at, line)] if at == foot and place == Place {} => :bend(line)
    [(_, line)] => :phrase(place, line)
    else => panic("the slant at {top} has too many level lines")
  }

  Hanger { conjunction, shape }
}

// The picture doesn't show which hooks came between the hangers at a slant's foot, so the words'
// order decides.
fn interleaved(on_hooks: [Hanger], on_foot: [Hanger]) -> List<Hanger> {
  var all = copy on_foot
  for hooked in on_hooks {
    at = all.find_where(it => not it.is_tied() and a_word_on(it.shape) > a_word_on(hooked.shape))
    all.insert(at else all.size, hooked)
  }

  all
}

fn a_word_on(shape: Shape) -> WordId {
  match shape {
    :slant(place) => place.words[0]
    :phrase(_, line) | :bend(line) | :clause(_, _, line) => a_word_in(line)
  }
}

fn a_word_in(line: Line) -> WordId {
  for item in line {
    match item {
      :place(place) => if place.words is [word, ..] { return word }
      :step(words) | :ramp(words) => if words is [word, ..] { return word }
      :fork(branches) => return a_word_in(branches[0].line)
      :stilt(raised) => return a_word_in(raised)
      :divider(_) => {}
    }
  }

  panic("a line has no words")
}

// Rubs out a dashed line as far as the first level line that it meets.
fn Tracer.dashes(edit self, from: Point, heading: Heading) -> List<Point> {
  var stops: List<Point> = [from, @step(from, heading, :dashed)]
  while @has(last_of(stops), heading, :dashed) and not @has(last_of(stops), :left) {
    stops.push(@step(last_of(stops), heading, :dashed))
  }

  stops
}

fn Tracer.linked_clause(edit self, top: Point, heading: Heading) -> Hanger {
  stops = @dashes(top, heading)
  conjunction = @tie(stops)
  var end = last_of(stops), words = @words(top, end)
  var link: Link = if heading is :down { :straight } else { :slanted }
  if heading is :down and @has(end, :right) and not @has(end, :left) {
    corner = @step(end, :right)
    link = :stepped
    words = @words(end, corner)
    end = last_of(@dashes(corner, :down))
  }

  @anchors.push((end, :link(link)))
  Hanger { conjunction, shape: :clause(link, words, @line(@start_of(@stretch_under(end)))) }
}
