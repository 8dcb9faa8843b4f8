// How much room text needs, in pixels. An SVG's font is up to its viewer, so these widths are
// generous: they hold a wide sans-serif font at `font_size`, and an adult's handwriting.
import unicode
import ./units

pub const font_size = 20

const space = 8
const printed_letter = 13
const handwritten_letter = 16  // about 4 mm
const wide_letter = 21
const other_letter = 28  // enough for an ideograph or an emoji
const widest_letter = 35
const shortest_blank = 44

// All the characters in DejaVu Sans that need more room than an ideograph.
const widest_letters = "ǄǱᙱᙲᙵᙶ‱⋘⋙⌦⌨⌫⟵⟶⟷⟸⟹⟺⟻⟼⟽⟾⟿ﬗ𐌌😴"

const keycap = "\u{20e3}"  // makes an emoji of the digit before it

fn letter_width(grapheme: Str, ordinary_letter: Int) -> Int {
  if grapheme.ends_with(keycap) { return other_letter }

  // An accent doesn't make a letter any wider.
  base = unicode.nfd(grapheme).chars.first() else panic("a grapheme is never empty")
  match base {
    'm' | 'w' | 'A'..='Z' | '@' | '%' | '&' | '#' | '+' | '<'..='>' | '^' | '~' => wide_letter
    ' ' => space
    '!'..='~' => ordinary_letter
    _ if widest_letters.chars.any(c => c == base) => widest_letter
    // In some scripts, one grapheme has several letters side by side.
    else => other_letter * max(1, grapheme.char_list().count(c => unicode.char_width(c) > 0))
  }
}

fn width(text: Str, ordinary_letter: Int) -> Int {
  unicode.graphemes(text).map(grapheme => letter_width(grapheme, ordinary_letter)).sum()
}

pub fn printed_width(text: Str) -> Int { width(text, printed_letter) }

// The least length of line that a word can be written on.
pub fn room_to_write(text: Str) -> Int { max(width(text, handwritten_letter), shortest_blank) }

// The length that a tutor may ask every blank to have, in millimeters.
pub type BlankLength = Int where 12 <= it <= 60, "must be a whole number from 12 to 60"

// The length of line that's kept for a word, on both copies. A word that needs more than `blank`
// gets it, or it couldn't be written there, and might run into its neighbors.
pub fn room_for(text: Str, blank: BlankLength?) -> Int {
  // No word is ever left short of room, and no blank is longer than it has to be.
  claim result >= room_to_write(text)
  claim match blank {
    none => result == room_to_write(text)
    some(asked) => is_rounded_up(asked, result)
      or (result == room_to_write(text) and (result - 1) * 254 >= asked * 960)
  }

  millimeters = blank else return room_to_write(text)
  max(units.millimeters_to_pixels_up(millimeters), room_to_write(text))
}

// Whether `pixels` is `millimeters` × 96 / 25.4, rounded up.
spec fn is_rounded_up(millimeters: Int, pixels: Int) -> Bool {
  (pixels - 1) * 254 < millimeters * 960 <= pixels * 254
}

// The fewest millimeters that hold a word, once they're rounded up to pixels.
pub fn millimeters_to_write(text: Str) -> Int {
  claim every asked: BlankLength {
    (asked >= result) == is_rounded_up(asked, room_for(text, asked))
  }

  // Any length that's over one pixel less is rounded up to enough.
  units.pixels_to_millimeters_down(room_to_write(text) - 1) + 1
}

expect room_to_write(each("cafe\u{301}", "café")) == room_to_write("cafe")
expect printed_width("WWW") > printed_width("nnn")
expect printed_width("猫") > font_size
expect room_to_write("a") == shortest_blank
expect room_to_write("learner") == 7 * handwritten_letter
expect printed_width("1\u{fe0f}\u{20e3}") >= 25  // an emoji that begins with a digit
expect printed_width("‱") >= 35

test room_for {
  "I", 12      => 46
  "We", 25     => 95
  "bought", 30 => 114
  "(you)", 60  => 227
  "bought", 25 => 96
  "We", none   => 44
}
