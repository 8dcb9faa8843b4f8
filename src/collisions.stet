// Decides whether anything in a figure collides. It knows nothing of how figures are laid out.
import ./figure { Figure, Stroke }
import ./geometry { Outline, Point, covers }

pub fn is_clear(drawing: Figure) -> Bool {
  boxes = drawing.labels.map(label => label.outline())
  lines = drawing.strokes.map(stroke => stroke.outline())
  boxes_are_clear(boxes, lines) and strokes_only_meet(drawing.strokes)
}

spec fn share_no_point(a: Outline, b: Outline) -> Bool {
  every x: Int, y: Int { not (covers(a, x, y) and covers(b, x, y)) }
}

fn boxes_are_clear(boxes: [Outline], lines: [Outline]) -> Bool {
  claim if result {
    every i in 0..boxes.size {
      every j in 0..i { share_no_point(boxes[i], boxes[j]) }
    }
  }

  claim if result {
    every box in boxes {
      every line in lines { share_no_point(box, line) }
    }
  }

  for i, box in boxes {
    if not boxes[..i].all(other => box.is_apart_from(other)) { return false }
    if not lines.all(line => box.is_apart_from(line)) { return false }
  }

  true
}

// One stroke may end on another, but they may not cross or run along each other.
fn strokes_only_meet(strokes: [Stroke]) -> Bool {
  for i, a in strokes {
    if strokes[..i].any(b => cross(a, b) or run_together(a, b)) { return false }
  }

  true
}

// Returns -1 or 1 for the side of the stroke's line that `place` is on, or 0 if it's on the line.
fn side(stroke: Stroke, place: Point) -> Int {
  // The products don't fit an Int on a page that's a few billion pixels wide.
  one_way = i128(stroke.to.x - stroke.from.x) * (place.y - stroke.from.y)
  other_way = i128(stroke.to.y - stroke.from.y) * (place.x - stroke.from.x)
  if one_way == other_way { 0 } else if one_way > other_way { 1 } else { -1 }
}

fn cross(a: Stroke, b: Stroke) -> Bool {
  side(a, b.from) * side(a, b.to) < 0 and side(b, a.from) * side(b, a.to) < 0
}

fn run_together(a: Stroke, b: Stroke) -> Bool {
  if side(a, b.from) != 0 or side(a, b.to) != 0 { return false }
  first = a.outline()
  second = b.outline()
  max(first.x.low, second.x.low) < min(first.x.high, second.x.high)
    or max(first.y.low, second.y.low) < min(first.y.high, second.y.high)
}
