// The rooms as the owner gave them: the upright width and height, and then the sideways ones.
fn rooms_of(paper: Paper) -> (Int, Int, Int, Int) {
  if paper is :a4 { (760, 1020, 1090, 690) } else { (780, 950, 1020, 710) }
}

// Returns each sheet's turn, and how many pictures it has.
fn counts(paper: Paper, sizes: [(Int, Int)]) -> List<(Turn, Int)> {
  paper.arrange(sizes.map(((width, height)) => extent(width, height)))
    .map(sheet => (sheet.turn, sheet.corners.size))
}

test "a sheet is upright if its first picture fits so, to the pixel, and else sideways" {
  paper = each(Paper.all)
  (narrow, tall, wide, short) = rooms_of(paper)
  expect paper.turn_for(extent(narrow, each(100, tall - 30))) == :upright
  expect paper.turn_for(extent(each(narrow + 1, wide), short - 30)) == :sideways
  expect paper.turn_for(extent(100, tall - 29)) is none
  expect paper.turn_for(extent(wide + 1, 100)) is none
  expect paper.turn_for(extent(narrow + 1, short - 29)) is none
}

test "a picture goes under the one before if it fits, to the pixel" {
  paper = each(Paper.all)
  (narrow, tall, wide, short) = rooms_of(paper)
  expect counts(paper, [(100, 200), (narrow, tall - 260)]) == [(:upright, 2)]
  expect counts(paper, [(100, 200), (narrow, tall - 259)]) == [(:upright, 1), (:upright, 1)]
  expect counts(paper, [(wide, 200), (100, short - 260)]) == [(:sideways, 2)]
  expect counts(paper, [(wide, 200), (100, short - 259)]) == [(:sideways, 1), (:upright, 1)]
}

test "no sheet is turned for a later picture, or gone back to" {
  expect counts(:a4, [(100, 100), (761, 600), (100, 100)])
    == [(:upright, 1), (:sideways, 1), (:upright, 1)]
}

test "pictures are centered, each under its strip" {
  expect Paper.letter.arrange([extent(400, 200), extent(780, 100)])[0].corners
    == [point(208, 70), point(18, 300)]
}

// Takes one picture at a time, as the owner's rules do. It leaves out those that fit neither way.
test "the sheets agree with a plain model" (paper: Paper, drawn: List<(u8, u8)>) {
  (narrow, tall, wide, short) = rooms_of(paper)
  var sizes = List<(Int, Int)>(), model = List<(Turn, Int)>(), width_left = 0, height_left = 0
  for (across, down) in drawn {
    (width, height) = (700 + 10 * (Int(across) % 42), 10 + 10 * (Int(down) % 101))
    if width <= width_left and height + 30 <= height_left {
      model[model.size - 1].1 += 1
    } else if width <= narrow and height + 30 <= tall {
      model.push((:upright, 1))
      (width_left, height_left) = (narrow, tall)
    } else if width <= wide and height + 30 <= short {
      model.push((:sideways, 1))
      (width_left, height_left) = (wide, short)
    } else {
      expect paper.turn_for(extent(width, height)) is none
      continue
    }

    sizes.push((width, height))
    height_left -= height + 30
  }

  expect counts(paper, sizes) == model
}
