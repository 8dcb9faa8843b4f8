// Small helpers that the tests of several modules share.
import ./figure { Stroke }
import ./geometry { Outline, Point }
import ./sentence { Mistake }

// Tests write marks on one line, with " / " for each line's end.
pub fn with_new_lines(marks: Str) -> Text { marks.replace(" / ", "\n") }

// Returns the mistake that `attempt` finds in the marks, if any.
pub fn find_mistake<T>(marks: Str, attempt: fn(Str) -> T fails Mistake) -> Mistake? {
  _ = attempt(with_new_lines(marks)) catch mistake { return mistake }
  none
}

// The same, as the tutor would see it.
pub fn mistake_in<T>(marks: Str, attempt: fn(Str) -> T fails Mistake) -> Text {
  find_mistake(marks, attempt).map(it => "{it.line_number}: {it.message}") else "none"
}

pub fn passes_through(stroke: Stroke, place: Point) -> Bool {
  not stroke.outline().is_apart_from(Outline.at(place))
}
