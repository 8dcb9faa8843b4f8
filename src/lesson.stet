// Reads a lesson, which has a line of hyphens between its sentences. Each is drawn as if it were
// alone, and given a place on a sheet of paper.
import ./diagram
import ./lettering { BlankLength }
import ./page { Copies }
import ./paper { Extent, Paper, Sheet, have_each_once_in_order, is_clear, strip_height }
import ./sentence { Mistake }
import ./units

// The key and the worksheet share one list of sheets.
pub type Lesson {
  pub readonly paper: Paper,
  pub readonly pictures: List<Copies>,
  pub readonly sheets: List<Sheet>,
}
  claim every picture in @pictures { page.have_same_geometry(picture.finished, picture.practice) }
  claim have_each_once_in_order(@sheets, @pictures.size)
  claim every sheet in @sheets { is_clear(@paper, sheet, @pictures.map(size_of)) }

// The text between two lines of hyphens, and how many of the lesson's lines are above it.
data Stretch { lines_above: Int, text: Text }

fn stretches(marks: Str) -> List<Stretch> {
  var found: List<Stretch> = [Stretch { lines_above: 0, text: "" }]
  for index, line in marks.lines() {
    if sentence.is_separator(line) {
      found.push(Stretch { lines_above: index + 1, text: "" })
    } else {
      found[found.size - 1].text.add("{line}\n")
    }
  }

  found
}

// Fails with the `Mistake` of the earliest sentence that has one.
pub fn of(marks: Str, paper: Paper, blank: BlankLength? = none) -> Lesson {
  claim if succeeds { result.paper == paper }
  claim if succeeds { diagram.of returned _ and diagram.of never failed }

  var pictures = List<Copies>()
  for stretch in stretches(marks) {
    first_mark = stretch.text.lines().find_where(sentence.is_mark) else continue
    drawn = diagram.of(stretch.text, blank) catch mistake {
      fail Mistake { ..mistake, line_number: stretch.lines_above + mistake.line_number }
    }

    picture = page.copies(drawn)
    if paper.turn_for(size_of(picture)) is none {
      fail Mistake {
        line_number: stretch.lines_above + first_mark + 1,
        message: too_large(size_of(picture), paper),
      }
    }

    pictures.push(picture)
  }

  if pictures.is_empty() { fail sentence.no_words }
  Lesson { paper, sheets: paper.arrange(pictures.map(size_of)), pictures }
}

fn size_of(picture: Copies) -> Extent {
  Extent { width: picture.finished.width, height: picture.finished.height }
}

// What's needed is rounded up, and the room down, so that the picture never seems to fit.
fn too_large(picture: Extent, paper: Paper) -> Text {
  with_strip = Extent { ..picture, height: strip_height + picture.height }
  needed = describe_size(with_strip, units.pixels_to_millimeters_up)
  upright = describe_size(paper.room(:upright), units.pixels_to_millimeters_down)
  sideways = describe_size(paper.room(:sideways), units.pixels_to_millimeters_down)
  "this sentence takes {needed} with its number, "
    + "but {paper.name} paper has room for {upright} upright, or {sideways} sideways"
}

fn describe_size(size: Extent, to_millimeters: fn(Int) -> Int) -> Text {
  "{to_millimeters(size.width)} × {to_millimeters(size.height)} mm"
}
