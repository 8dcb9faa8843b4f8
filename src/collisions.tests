import ./figure { Direction, Label }
import ./geometry { point }

fn line(x1: Int, y1: Int, x2: Int, y2: Int) -> Stroke {
  Stroke { from: point(x1, y1), to: point(x2, y2), pen: :solid }
}

fn box(x: Int, y: Int, direction: Direction) -> Label {
  Label { word: 0, start: point(x, y), direction, steps: 50 }
}

test "strokes may meet" {
  other = each(line(50, 0, 90, 40), line(100, 0, 200, 0), line(0, 1, 100, 1), line(0, -9, 0, 9))
  expect is_clear(Figure { strokes: [line(0, 0, 100, 0), other] })
}

test "strokes may not cross or overlap" {
  other = each(line(50, -1, 50, 1), line(40, -10, 60, 10), line(200, 0, 99, 0))
  expect not is_clear(Figure { strokes: [line(0, 0, 100, 0), other] })
  expect not is_clear(Figure { strokes: [line(0, 0, 0, 20), line(0, 5, 0, 9)] })
}

test "a word is clear of its own line, but not of one through it" {
  direction = each(Direction.all)
  end = direction.step(point(0, 0), 50)
  labels = [box(0, 0, direction)]
  expect is_clear(Figure { strokes: [line(0, 0, end.x, end.y)], labels })
  [corner, _, opposite, _] = labels[0].corners()
  expect not is_clear(Figure {
    strokes: [line(corner.x, corner.y, opposite.x, opposite.y)],
    labels,
  })
}

test "words on slants may nest, but not touch" {
  expect is_clear(Figure { labels: [box(0, 0, :slant), box(39, 0, :slant)] })
  expect not is_clear(Figure { labels: [box(0, 0, :slant), box(38, 0, :slant)] })
  expect not is_clear(Figure { labels: [box(0, 0, :level), box(50, 0, :level)] })
}

test "a figure that's given room is clear" (direction: Direction, other: Direction, y: i8) {
  var drawing = Figure { labels: [box(0, 0, direction)] }
  next = Figure { labels: [box(0, y, other)] }
  drawing.add(next, point(drawing.room_for(next, 0), 0))
  expect is_clear(drawing)
}
