// Lays out what hangs beneath a line.
part of layout

const slant_lead = 25  // steps down a slant to its words, so that their boxes clear the line above
const slant_tail = 12  // steps that a phrase's slant goes on past its level line
const tie_depth = 38   // from a line down to the dashed tie between two of its hangers
const hook_start = 14  // steps down a slant to where its own hangers branch off

// A hanger that's drawn but not yet placed. `tie` is the conjunction that joins it to the one
// before.
type Hung { figure: Figure, tie: Writing? = none }

// Lengthens the stroke that it hangs by.
fn Hung.lower(edit self, steps: Int) {
  @figure = @figure.moved(steps, steps)
  @figure.draw(origin, point(steps, steps))
}

// Hangers that are tied together are lowered, so that the tie passes above their words.
fn Layout.hang_all(self, hangers: [Hanger]) -> List<Hung> {
  var all = List<Hung>()
  for index, hanger in hangers {
    var hung = Hung { figure: @hang(hanger) }
    if hanger.is_tied() { hung.tie = @write(hanger.conjunction, :level) }
    if hangers[index..].first_items(2).any(each => each.is_tied()) { hung.lower(tie_depth) }
    all.push(hung)
  }

  all
}

// Draws something that hangs from the origin. None of it is any higher than that.
fn Layout.hang(self, hanger: Hanger) -> Figure {
  match hanger.shape {
    :slant(place) => {
      Writing { figure, steps } = @slant_words(place)
      var drawing = figure
      drawing.draw(origin, point(steps, steps))
      drawing
    }
    :phrase(place, line) => @phrase(place, line, slant_tail)
    :bend(line) => @phrase(Place {}, line, 0)
  }
}

// Draws all that goes on a slant but the slant itself, which has to be at least `steps` long.
fn Layout.slant_words(self, place: Place) -> Writing {
  var drawing = Figure {}, joint = hook_start
  for group in tied_groups(place.hangers) {
    // A tie needs a level line above it.
    hooked = hook(match group {
      [only] => @hang(only)
      else => @row([:place(Place { hangers: group })], Ends {}).figure
    })

    if not drawing.strokes.is_empty() {
      joint = (drawing.bounds().sum.high + gap - hooked.bounds().sum.low).ceil_div(2)
    }

    drawing.add(hooked, point(joint, joint))
  }

  writing = @write(place.words, :slant)
  drawing.add(writing.figure, point(slant_lead, slant_lead))
  Writing { figure: drawing, steps: max(slant_lead + writing.steps, joint) + padding / 2 }
}

fn tied_groups(hangers: [Hanger]) -> List<List<Hanger>> {
  var groups = List<List<Hanger>>()
  for hanger in hangers {
    if hanger.is_tied() { groups[groups.size - 1].push(hanger) } else { groups.push([hanger]) }
  }

  groups
}

// What describes a word on a slant hangs from a hook, which leaves the slant at a right angle and
// is long enough to keep its whole load on that side.
fn hook(load: Figure) -> Figure {
  steps = (load.bounds().difference.high + gap).ceil_div(2)
  var drawing = load.moved(-steps, steps)
  drawing.draw(origin, point(-steps, steps))
  drawing
}

fn Layout.phrase(self, place: Place, line: Line, tail: Int) -> Figure {
  row = @row(line, Ends { left: true }).figure
  slant = @slant_words(place)
  depth = max(slant.steps, headroom - row.bounds().y.low)
  var drawing = slant.figure
  drawing.draw(origin, point(depth + tail, depth + tail))

  x = drawing.room_for(row.moved(0, depth), depth)
  drawing.add(row, point(x, depth))
  drawing.draw(point(depth, depth), point(x, depth))
  drawing
}
