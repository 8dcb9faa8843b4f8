// Decides whether anything in a figure collides. It knows nothing of how figures are laid out.
import ./figure { Figure, Label, Stroke, is_in, is_on }
import ./geometry { Point }

pub spec fn words_are_apart(labels: [Label]) -> Bool {
  every i in 0..labels.size {
    every j in 0..i {
      every x: Int, y: Int { not (is_in(labels[i], x, y) and is_in(labels[j], x, y)) }
    }
  }
}

pub spec fn words_are_off_lines(labels: [Label], strokes: [Stroke]) -> Bool {
  every label in labels {
    every stroke in strokes {
      every x: Int, y: Int { not (is_in(label, x, y) and is_on(stroke, x, y)) }
    }
  }
}

pub spec fn lines_meet_at_joints(strokes: [Stroke], joints: [Point]) -> Bool {
  every i in 0..strokes.size {
    every j in 0..i { meet_at_joint(strokes[i], strokes[j], joints) }
  }
}

// Any point that they have in common is a joint, and an end of one of them.
spec fn meet_at_joint(a: Stroke, b: Stroke, joints: [Point]) -> Bool {
  every x: Int, y: Int {
    if is_on(a, x, y) and is_on(b, x, y) {
      any joint in joints {
        x == 2 * joint.x
          and y == 2 * joint.y
          and (joint == a.from or joint == a.to or joint == b.from or joint == b.to)
      }
    }
  }
}

pub fn is_clear(drawing: Figure) -> Bool {
  claim if result { words_are_apart(drawing.labels) }
  claim if result { words_are_off_lines(drawing.labels, drawing.strokes) }
  claim if result { lines_meet_at_joints(drawing.strokes, drawing.joints) }

  boxes_are_clear(drawing.labels, drawing.strokes)
    and strokes_only_meet(drawing.strokes, drawing.joints)
}

fn boxes_are_clear(labels: [Label], strokes: [Stroke]) -> Bool {
  claim if result { words_are_apart(labels) }
  claim if result { words_are_off_lines(labels, strokes) }

  boxes = labels.map(label => label.outline())
  lines = strokes.map(stroke => stroke.outline())
  for i, box in boxes {
    if not boxes[..i].all(other => box.is_apart_from(other)) { return false }
    if not lines.all(line => box.is_apart_from(line)) { return false }
  }

  true
}

fn strokes_only_meet(strokes: [Stroke], joints: [Point]) -> Bool {
  claim if result { lines_meet_at_joints(strokes, joints) }

  lines = strokes.map(stroke => stroke.outline())
  for i, line in lines {
    for j, other in lines[..i] {
      if not line.is_apart_from(other) and not are_joined(strokes[i], strokes[j], joints) {
        return false
      }
    }
  }

  true
}

// One has to end on the other at a joint. Even there, they may not cross or run along each other.
fn are_joined(a: Stroke, b: Stroke, joints: [Point]) -> Bool {
  claim if result { meet_at_joint(a, b, joints) }

  [a.from, a.to, b.from, b.to].any(
    end => a.outline().meets_only_at(b.outline(), end) and joints.has(end)
  )
}
