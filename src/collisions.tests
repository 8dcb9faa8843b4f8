import ./figure { Direction, Label }
import ./geometry { point }

fn line(x1: Int, y1: Int, x2: Int, y2: Int) -> Stroke {
  Stroke { from: point(x1, y1), to: point(x2, y2), pen: :solid }
}

fn box(x: Int, y: Int, direction: Direction) -> Label {
  Label { word: 0, start: point(x, y), direction, steps: 50 }
}

test "strokes may meet at a joint, and nowhere else" {
  (other, joint) = each(
    (line(50, 0, 90, 40), point(50, 0)),
    (line(100, 0, 200, 0), point(100, 0)),
    (line(0, -9, 0, 9), point(0, 0)),
  )
  strokes = [line(0, 0, 100, 0), other]
  expect is_clear(Figure { strokes, joints: [joint] })
  expect not is_clear(Figure { strokes })
  expect not is_clear(Figure { strokes, joints: [other.to, joint.moved(1, 0)] })
}

expect is_clear(Figure { strokes: [line(0, 0, 100, 0), line(0, 1, 100, 1)] })

test "strokes may not cross or overlap, even at a joint" {
  joints = [point(50, 0), point(99, 0), point(100, 0), point(0, 5), point(0, 9)]
  other = each(line(50, -1, 50, 1), line(40, -10, 60, 10), line(200, 0, 99, 0))
  expect not is_clear(Figure { strokes: [line(0, 0, 100, 0), other], joints })
  expect not is_clear(Figure { strokes: [line(0, 0, 0, 20), line(0, 5, 0, 9)], joints })
}

// Every point of a stroke, in half pixels.
fn half_points(stroke: Stroke) -> List<Point> {
  (dx, dy) = (stroke.to.x - stroke.from.x, stroke.to.y - stroke.from.y)
  List.filled_by(
    2 * max(dx.abs(), dy.abs()) + 1,
    i => point(2 * stroke.from.x + i * dx.sign(), 2 * stroke.from.y + i * dy.sign()),
  )
}

test "every pair of short strokes is judged as their points would be" {
  var strokes = List<Stroke>(), grid = List<Point>()
  for x in 0..4 {
    for y in 0..4 { grid.push(point(x, y)) }
  }

  for from in grid {
    for to in grid {
      (dx, dy) = (to.x - from.x, to.y - from.y)
      if from != to and (dx * dy == 0 or dx.abs() == dy.abs()) {
        strokes.push(line(from.x, from.y, to.x, to.y))
      }
    }
  }

  for a in strokes {
    for b in strokes {
      common = half_points(a).filter(place => half_points(b).has(place))
      ends = [a.from, a.to, b.from, b.to].map(end => point(2 * end.x, 2 * end.y))
      expect is_clear(Figure { strokes: [a, b] }) == common.is_empty()
      expect is_clear(Figure { strokes: [a, b], joints: grid })
        == (common.size <= 1 and common.all(place => ends.has(place)))
    }
  }
}

test "a word is clear of its own line, but not of one through it" {
  direction = each(Direction.all)
  end = direction.step(point(0, 0), 50)
  labels = [box(0, 0, direction)]
  expect is_clear(Figure { strokes: [line(0, 0, end.x, end.y)], labels })
  [corner, _, opposite, _] = labels[0].corners()
  expect not is_clear(Figure {
    strokes: [line(corner.x, corner.y, opposite.x, opposite.y)],
    labels,
  })
}

test "words on slants may nest, but not touch" {
  expect is_clear(Figure { labels: [box(0, 0, :slant), box(39, 0, :slant)] })
  expect not is_clear(Figure { labels: [box(0, 0, :slant), box(38, 0, :slant)] })
  expect not is_clear(Figure { labels: [box(0, 0, :level), box(50, 0, :level)] })
}

test "a figure that's given room is clear" (direction: Direction, other: Direction, y: i8) {
  var drawing = Figure { labels: [box(0, 0, direction)] }
  next = Figure { labels: [box(0, y, other)] }
  drawing.add(next, point(drawing.room_for(next, 0), 0))
  expect is_clear(drawing)
}
