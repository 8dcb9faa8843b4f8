fn line(x1: Int, y1: Int, x2: Int, y2: Int) -> Outline {
  Outline.at(point(x1, y1)).union(Outline.at(point(x2, y2)))
}

test "parallel slants nest, however long they are" {
  slant = line(0, 0, 500, 500)
  expect clearance([slant], [slant], 3, 0) == gap
  expect slant.is_apart_from(line(1, 0, 501, 500))
}

test "an upright line has to pass the end of a slant" {
  expect clearance([line(0, 0, 50, 50)], [line(0, 0, 0, 80)], 3, 0) == 50 + gap
  expect not line(0, 0, 50, 50).is_apart_from(line(50, 0, 50, 80))
}

test "what's higher or lower doesn't slide" {
  expect clearance([line(0, 0, 90, 0)], [line(0, 3, 90, 3), line(0, -9, 0, -3)], 3, 7) == 7
  expect clearance([], [line(0, 0, 9, 0)], 3, -3) == -3
}
