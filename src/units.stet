// Converts between the three units of length. Pictures are in pixels, a tutor reads and types
// millimeters, and a paper's size is in tenths of a millimeter, which makes it a whole number.
//
// Each name says which way it rounds.

const pixels_per_inch = 96
const tenths_per_inch = 254

pub fn millimeters_to_pixels_up(millimeters: Int) -> Int {
  (10 * millimeters * pixels_per_inch).ceil_div(tenths_per_inch)
}

pub fn pixels_to_millimeters_up(pixels: Int) -> Int {
  (pixels * tenths_per_inch).ceil_div(10 * pixels_per_inch)
}

pub fn pixels_to_millimeters_down(pixels: Int) -> Int {
  (pixels * tenths_per_inch).floor_div(10 * pixels_per_inch)
}

pub fn tenths_to_pixels_nearest(tenths: Size) -> Int {
  (tenths * pixels_per_inch + tenths_per_inch / 2) / tenths_per_inch
}

pub fn tenths_to_pixels_unrounded(tenths: Size) -> F64 {
  F64(tenths * pixels_per_inch) / F64(tenths_per_inch)
}

pub fn tenths_to_millimeters_unrounded(tenths: Size) -> F64 { F64(tenths) / 10.0 }

// 127 mm is just 480 pixels, so nothing is rounded there.
expect [25, 127].map(millimeters_to_pixels_up) == [95, 480]
expect [479, 480, 481].map(pixels_to_millimeters_up) == [127, 127, 128]
expect [479, 480, 481].map(pixels_to_millimeters_down) == [126, 127, 127]
expect (tenths_to_pixels_nearest(1271), tenths_to_pixels_nearest(1272)) == (480, 481)
expect tenths_to_pixels_unrounded(2100).to_fixed(4) == "793.7008"
expect tenths_to_millimeters_unrounded(2159) == 215.9
