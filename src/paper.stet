// Decides which sheet each of a lesson's pictures goes on, and where. It only knows their sizes.
import ./geometry { Point, point }

pub data Extent { width: Int, height: Int }

fn extent(width: Int, height: Int) -> Extent { Extent { width, height } }

pub type Paper = a4 | letter

pub type Turn = upright | sideways

// The paper's size, in tenths of a millimeter.
pub table Paper.size(self, turn: Turn) -> Extent {
  :a4     | :upright  => extent(2100, 2970)
  :a4     | :sideways => extent(2970, 2100)
  :letter | :upright  => extent(2159, 2794)
  :letter | :sideways => extent(2794, 2159)
}

// The room for pictures and their strips, in pixels.
pub table Paper.room(self, turn: Turn) -> Extent {
  :a4     | :upright  => extent(760, 1020)
  :a4     | :sideways => extent(1090, 690)
  :letter | :upright  => extent(780, 950)
  :letter | :sideways => extent(1020, 710)
}

pub const pixels_per_inch = 96
pub const tenths_per_inch = 254  // of a millimeter

pub const strip_height = 30  // above each picture, for its number
pub const room_top = 40      // just over 10 mm

// The paper's width, to the nearest pixel.
pub fn Paper.width(self, turn: Turn) -> Int {
  (@size(turn).width * pixels_per_inch + tenths_per_inch / 2) / tenths_per_inch
}

// Whether a picture and its strip fit a sheet, below the `used` part of its room.
fn fits(picture: Extent, room: Extent, used: Int) -> Bool {
  picture.width <= room.width and used + strip_height + picture.height <= room.height
}

// Returns the way to turn a sheet that begins with this picture, or none if it fits neither way.
pub fn Paper.turn_for(self, picture: Extent) -> Turn? {
  if fits(picture, @room(:upright), 0) { return :upright }
  if fits(picture, @room(:sideways), 0) { :sideways } else { none }
}

// It holds the lesson's pictures from `first` on, and has the top left corner of each.
pub data Sheet { turn: Turn, first: Int, corners: List<Point> }

// The position of the picture after its last.
pub fn Sheet.end(self) -> Int { @first + @corners.size }

pub fn Paper.arrange(self, pictures: [Extent]) -> List<Sheet> {
  var sheets = List<Sheet>(), next = 0
  while next < pictures.size {
    sheet = @fill(pictures, next)
    next = sheet.end()
    sheets.push(sheet)
  }

  sheets
}

fn Paper.fill(self, pictures: [Extent], first: Int) -> Sheet {
  turn = @turn_for(pictures[first]) else panic("a picture is too large for the paper")
  var corners = List<Point>(), used = 0
  for index in first..pictures.size {
    picture = pictures[index]
    if not fits(picture, @room(turn), used) { break }
    corners.push(point((@width(turn) - picture.width) / 2, room_top + used + strip_height))
    used += strip_height + picture.height
  }

  Sheet { turn, first, corners }
}
