// These tests take from the plan which words are on each stilt, and measure the finished figure.
import ./figure { Stroke }
import ./geometry { Outline }
import ./grammar
import ./samples
import ./sentence
import ./tracing

// For each level line of a plan, the words on each of its stilts, from left to right.
type Stilts { by_line: List<List<Words>> = [] }

// Notes the stilts of this line and of all those attached to it, and returns all their words.
fn Stilts.visit(edit self, line: Line) -> Words {
  var words = List<Int>(), stilts = List<Words>()
  for item in line {
    match item {
      :place(place) => words += @visit_place(place)
      :fork(branches) => for branch in branches {
        words += branch.conjunction + @visit(branch.line)
      }
      :stilt(raised) => stilts.push(@visit(raised))
      :step(written) | :ramp(written) => words += written
      :divider(_) => {}
    }
  }

  @by_line.push(stilts)
  words + stilts.join([])
}

fn Stilts.visit_place(edit self, place: Place) -> Words {
  var words = place.words + place.introduction
  for hanger in place.hangers {
    words += hanger.conjunction
    words += match hanger.shape {
      :slant(slant) => @visit_place(slant)
      :phrase(slant, line) => @visit_place(slant) + @visit(line)
      :bend(line) => @visit(line)
      :clause(_, written, line) => written + @visit(line)
    }
  }

  words
}

// A stilt's feet are the only strokes that slant down both ways from one point.
fn is_foot(drawing: Figure, stroke: Stroke) -> Bool {
  mirrored = Stroke { ..stroke, to: point(2 * stroke.from.x - stroke.to.x, stroke.to.y) }
  stroke.to.y > stroke.from.y and mirrored != stroke and drawing.strokes.has(mirrored)
}

// Returns an outline around the words, and every stroke that can be reached from their lines
// without going down a stilt's feet.
fn outline_around(drawing: Figure, words: Words) -> Outline {
  labels = drawing.labels.filter(label => words.has(label.word))
  var unreached = drawing.strokes.filter(stroke => not is_foot(drawing, stroke))
  var pending = labels.map(label => Outline.at(label.start)), whole = pending[0]
  for label in labels { whole = whole.union(label.outline()) }
  while pending.pop() is some(reached) {
    whole = whole.union(reached)
    pending += unreached.map(stroke => stroke.outline()).filter(it => not it.is_apart_from(reached))
    unreached.retain(stroke => stroke.outline().is_apart_from(reached))
  }

  whole
}

// Returns the room between each stilt and each earlier one on its line, with all that's on them.
fn gaps_between_stilts(marks: Str) -> List<Int> {
  marked = sentence.parse(marks.replace(" / ", "\n"))
  lines = grammar.arrange(marked)
  drawing = draw(marked.words(), lines)
  var stilts = Stilts {}, gaps = List<Int>()
  for line in lines { _ = stilts.visit(line) }
  for on_line in stilts.by_line.filter(on_line => on_line.size > 1) {
    outlines = on_line.map(words => outline_around(drawing, words))
    for index, later in outlines {
      for earlier in outlines[..index] { gaps.push(later.x.low - earlier.x.high) }
    }
  }

  gaps
}

test "a stilt moves just far enough, even past a fork or to clear a hanging clause" {
  gerund = "Reading subject-gerund helps / at preposition Reading / night object at / helps verb"
  clause = "we subject know / all adjective we / of preposition all / us object of / ourselves appositive we"
  expect gaps_between_stilts(
    each(
      "{gerund} / to marker sleep / sleep object-infinitive helps",
      "{gerund} / and conjunction is / is verb / {clause} / know object-clause and",
      "{gerund} / it subject rains / rains adverb-clause Reading / {clause} / know object-clause helps",
    )
  ) == [14]
}

test "things raised from one line never reach over or under each other" (seed: u64) {
  // Only some sentences have two stilts on a line, so this goes on to one that does.
  var gaps = List<Int>(), next = seed
  while gaps.is_empty() {
    gaps = gaps_between_stilts(samples.sentence(next, 60).lines.join("\n"))
    next = next +% 1
  }

  for room in gaps { expect room >= 14 }
}

test "the strokes and boxes show just what the plan says" (seed: u64) {
  for size in [10, 60] {
    marked = sentence.parse(samples.sentence(seed, size).lines.join("\n"))
    lines = grammar.arrange(marked)
    expect tracing.plan_of(draw(marked.words(), lines), marked.roots) == lines
  }
}
