// Decides which sheet each of a lesson's pictures goes on, and where. It only knows their sizes.
import ./geometry { Point, point }
import ./units

// It's in pixels, except where a name says otherwise.
pub data Extent { width: Size, height: Size }

fn extent(width: Size, height: Size) -> Extent { Extent { width, height } }

pub type Paper = a4 | letter

pub type Turn = upright | sideways

// The paper's size, in tenths of a millimeter.
pub table Paper.size_in_tenths(self, turn: Turn) -> Extent {
  :a4     | :upright  => extent(2100, 2970)
  :a4     | :sideways => extent(2970, 2100)
  :letter | :upright  => extent(2159, 2794)
  :letter | :sideways => extent(2794, 2159)
}

// The room for pictures and their strips.
pub table Paper.room(self, turn: Turn) -> Extent {
  :a4     | :upright  => extent(760, 1020)
  :a4     | :sideways => extent(1090, 690)
  :letter | :upright  => extent(780, 950)
  :letter | :sideways => extent(1020, 710)
}

pub const strip_height = 30  // above each picture, for its number
pub const room_top = 40      // just over 10 mm

pub fn Paper.width(self, turn: Turn) -> Int {
  units.tenths_to_pixels_nearest(@size_in_tenths(turn).width)
}

// Whether a picture and its strip fit a sheet, below the `used` part of its room.
fn fits(picture: Extent, room: Extent, used: Int) -> Bool {
  picture.width <= room.width and used + strip_height + picture.height <= room.height
}

// Returns the way to turn a sheet that begins with this picture, or none if it fits neither way.
pub fn Paper.turn_for(self, picture: Extent) -> Turn? {
  if fits(picture, @room(:upright), 0) { return :upright }
  if fits(picture, @room(:sideways), 0) { :sideways } else { none }
}

// It holds the lesson's pictures from `first` on, and has the top left corner of each.
pub data Sheet { turn: Turn, first: Int, corners: List<Point> }

// The position of the picture after its last.
pub fn Sheet.end(self) -> Int { @first + @corners.size }

// Says what's on it, in the tutor's terms.
pub fn Sheet.describe(self) -> Text {
  (first, last) = (@first + 1, @end())
  held = if first == last { "sentence {first}" } else { "sentences {first}-{last}" }
  if @turn is :sideways { "{held}, sideways" } else { held }
}

// Each sheet takes up where the one before left off, from the first picture to the last.
pub spec fn have_each_once_in_order(sheets: [Sheet], count: Int) -> Bool {
  if sheets.is_empty() { return count == 0 }
  sheets[0].first == 0
    and end_of(sheets[sheets.size - 1]) == count
    and every sheet in sheets { not sheet.corners.is_empty() }
    and every i in 1..sheets.size { sheets[i].first == end_of(sheets[i - 1]) }
}

spec fn end_of(sheet: Sheet) -> Int { sheet.first + sheet.corners.size }

pub spec fn is_clear(paper: Paper, sheet: Sheet, pictures: [Extent]) -> Bool {
  0 <= sheet.first
    and end_of(sheet) <= pictures.size
    and every i, corner in sheet.corners {
      is_on_paper(paper, sheet.turn, corner, pictures[sheet.first + i])
    }
    and are_apart(sheet.corners, pictures, sheet.first)
}

// Each picture's strip begins below every picture before it.
spec fn are_apart(corners: [Point], pictures: [Extent], first: Int) -> Bool {
  0 <= first and first + corners.size <= pictures.size and every i in 0..corners.size {
    every j in 0..i {
      corners[j].y + pictures[first + j].height <= corners[i].y - 30
    }
  }
}

// A picture is centered, and with its strip it's 10 mm from the top and the bottom, where there's
// 24 pixels more for the foot. At its sides, 23 pixels of its own margin count toward the 10 mm,
// which leaves one for a line's ink.
spec fn is_on_paper(paper: Paper, turn: Turn, corner: Point, picture: Extent) -> Bool {
  size = paper.size_in_tenths(turn)
  is_centered(corner.x, picture.width, size.width)
    and is_10_mm_inside(corner.x + 23, corner.x + picture.width - 23, size.width)
    and is_10_mm_inside(corner.y - 30, corner.y + picture.height + 24, size.height)
}

// These compare pixels with the paper's length, which is in tenths of a millimeter.
spec fn is_10_mm_inside(low: Int, high: Int, length: Int) -> Bool {
  100 * 96 <= low * 254 and high * 254 <= (length - 100) * 96
}

spec fn is_centered(left: Int, width: Int, length: Int) -> Bool {
  -254 <= (2 * left + width) * 254 - length * 96 <= 254
}

pub fn Paper.arrange(self, pictures: [Extent]) -> List<Sheet> {
  claim have_each_once_in_order(result, pictures.size)
  claim every sheet in result { is_clear(self, sheet, pictures) }

  var sheets = List<Sheet>(), next = 0
  while next < pictures.size {
    sheet = @fill(pictures, next)
    next = sheet.end()
    sheets.push(sheet)
  }

  sheets
}

fn Paper.fill(self, pictures: [Extent], first: Int) -> Sheet {
  claim result.first == first and not result.corners.is_empty()
  claim is_clear(self, result, pictures)

  turn = @turn_for(pictures[first]) else panic("a picture is too large for the paper")
  var corners = List<Point>(), used = 0
  for index in first..pictures.size {
    invariant corners.size == index - first and used >= 0 and (index > first or used == 0)

    picture = pictures[index]
    if not fits(picture, @room(turn), used) { break }
    corners.push(point((@width(turn) - picture.width) / 2, room_top + used + strip_height))
    used += strip_height + picture.height
  }

  Sheet { turn, first, corners }
}
