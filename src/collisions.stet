// Decides whether anything in a figure collides. It knows nothing of how figures are laid out.
import ./figure { Figure, Stroke }
import ./geometry { Outline, Point, covers }

pub fn is_clear(drawing: Figure) -> Bool {
  boxes = drawing.labels.map(label => label.outline())
  lines = drawing.strokes.map(stroke => stroke.outline())
  boxes_are_clear(boxes, lines) and meet_only_at_joints(drawing.strokes, lines, drawing.joints)
}

spec fn share_no_point(a: Outline, b: Outline) -> Bool {
  every x: Int, y: Int { not (covers(a, x, y) and covers(b, x, y)) }
}

fn boxes_are_clear(boxes: [Outline], lines: [Outline]) -> Bool {
  claim if result {
    every i in 0..boxes.size {
      every j in 0..i { share_no_point(boxes[i], boxes[j]) }
    }
  }

  claim if result {
    every box in boxes {
      every line in lines { share_no_point(box, line) }
    }
  }

  for i, box in boxes {
    if not boxes[..i].all(other => box.is_apart_from(other)) { return false }
    if not lines.all(line => box.is_apart_from(line)) { return false }
  }

  true
}

// `lines` has each stroke's outline.
fn meet_only_at_joints(strokes: [Stroke], lines: [Outline], joints: [Point]) -> Bool {
  for i, line in lines {
    for j, other in lines[..i] {
      if not line.is_apart_from(other) and not are_joined(strokes[i], strokes[j], joints) {
        return false
      }
    }
  }

  true
}

// One has to end on the other at a joint. Even there, they may not cross or run along each other.
fn are_joined(a: Stroke, b: Stroke, joints: [Point]) -> Bool {
  [a.from, a.to, b.from, b.to].any(
    end => a.outline().meets_only_at(b.outline(), end) and joints.has(end)
  )
}
