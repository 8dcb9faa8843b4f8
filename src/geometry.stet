// Outlines of the things on a page, and how far one has to slide to clear another.
//
// Every line in a diagram is level, upright or at 45 degrees. So four spans, one across each of
// those directions, describe a line or a word's box exactly, in whole numbers.

// A place on the page, in pixels. As in SVG, y grows downward.
pub data Point { x: Int, y: Int }

pub fn point(x: Int, y: Int) -> Point { Point { x, y } }

pub fn Point.moved(self, dx: Int, dy: Int) -> Point { point(@x + dx, @y + dy) }

// The numbers from low to high, including both.
pub data Span { low: Int, high: Int }

fn Span.at(value: Int) -> Span { Span { low: value, high: value } }

pub fn Span.moved(self, by: Int) -> Span { Span { low: @low + by, high: @high + by } }

pub fn Span.union(self, other: Span) -> Span {
  Span { low: min(@low, other.low), high: max(@high, other.high) }
}

fn Span.is_apart_from(self, other: Span) -> Bool { @high < other.low or other.high < @low }

// Whether they have no more than one number in common.
fn Span.only_touches(self, other: Span) -> Bool { min(@high, other.high) <= max(@low, other.low) }

// The points whose x, y, x + y and x - y are all within these spans.
pub data Outline { x: Span, y: Span, sum: Span, difference: Span }

// Whether a point, in half pixels, is in the outline. Two slanting lines can cross between whole
// ones.
pub spec fn covers(outline: Outline, x: Int, y: Int) -> Bool {
  2 * outline.x.low <= x <= 2 * outline.x.high
    and 2 * outline.y.low <= y <= 2 * outline.y.high
    and 2 * outline.sum.low <= x + y <= 2 * outline.sum.high
    and 2 * outline.difference.low <= x - y <= 2 * outline.difference.high
}

pub fn Outline.at(place: Point) -> Outline {
  claim covers(result, 2 * place.x, 2 * place.y)

  Outline {
    x: Span.at(place.x),
    y: Span.at(place.y),
    sum: Span.at(place.x + place.y),
    difference: Span.at(place.x - place.y),
  }
}

// Returns the smallest outline that covers both.
pub fn Outline.union(self, other: Outline) -> Outline {
  claim every x: Int, y: Int {
    if covers(self, x, y) or covers(other, x, y) { covers(result, x, y) }
  }

  Outline {
    x: @x.union(other.x),
    y: @y.union(other.y),
    sum: @sum.union(other.sum),
    difference: @difference.union(other.difference),
  }
}

pub fn Outline.is_apart_from(self, other: Outline) -> Bool {
  claim if result {
    every x: Int, y: Int { not (covers(self, x, y) and covers(other, x, y)) }
  }

  @x.is_apart_from(other.x)
    or @y.is_apart_from(other.y)
    or @sum.is_apart_from(other.sum)
    or @difference.is_apart_from(other.difference)
}

// Whether `place` is the one point that they have in common.
pub fn Outline.meets_only_at(self, other: Outline, place: Point) -> Bool {
  claim if result {
    every x: Int, y: Int {
      (covers(self, x, y) and covers(other, x, y)) == (x == 2 * place.x and y == 2 * place.y)
    }
  }

  // Any two of the four measures fix a point.
  fixed = [
    @x.only_touches(other.x),
    @y.only_touches(other.y),
    @sum.only_touches(other.sum),
    @difference.only_touches(other.difference),
  ]
  spot = Outline.at(place)
  fixed.count(is_fixed => is_fixed) >= 2
    and not @is_apart_from(spot)
    and not other.is_apart_from(spot)
}

// The space that sliding leaves between neighbors, measured sideways.
pub const gap = 14

// Things that are closer than this vertically can't slide past each other.
pub type VerticalGap = Int where it > 0

// Whether `moving` is out of the way of `fixed` once it has slid right by `shift`: it's higher,
// lower, or a gap further right.
spec fn clears(fixed: Outline, moving: Outline, vertical_gap: Int, shift: Int) -> Bool {
  fixed.y.high + vertical_gap <= moving.y.low
    or moving.y.high + vertical_gap <= fixed.y.low
    or fixed.x.high + gap <= moving.x.low + shift
    or fixed.sum.high + gap <= moving.sum.low + shift
    or fixed.difference.high + gap <= moving.difference.low + shift
}

// Returns how far right the `moving` outlines have to slide to clear all of the `fixed` ones, or
// `least` if that's further.
pub fn clearance(
  fixed: [Outline],
  moving: [Outline],
  vertical_gap: VerticalGap,
  least: Int,
) -> Int {
  claim result >= least
  claim every a in fixed {
    every b in moving { clears(a, b, vertical_gap, result) }
  }

  var shift = least
  for a in fixed {
    for b in moving {
      if max(b.y.low - a.y.high, a.y.low - b.y.high) >= vertical_gap { continue }
      diagonal = min(a.sum.high - b.sum.low, a.difference.high - b.difference.low)
      shift = max(shift, min(a.x.high - b.x.low, diagonal) + gap)
    }
  }

  shift
}

// Outlines that have been slid clear have no point in common, however much further they slide.
pub proof fn sliding_prevents_overlap(
  fixed: [Outline],
  moving: [Outline],
  vertical_gap: VerticalGap,
  least: Int,
  shift: Int,
) {
  claim if shift >= clearance(fixed, moving, vertical_gap, least) {
    every a in fixed {
      every b in moving {
        every x: Int, y: Int { not (covers(a, x, y) and covers(b, x - 2 * shift, y)) }
      }
    }
  }
}
