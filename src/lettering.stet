// Measures text. The picture also gives each name's width to the viewer, so that a name still fits
// where the font is another one.
import unicode

// Helvetica's widths from space to tilde, in hundredths of the font size.
const ascii_widths = [
  28, 28, 35, 56, 56, 89, 67, 19, 33, 33, 39, 58, 28, 33, 28, 28, 56, 56, 56, 56, 56, 56, 56, 56,
  56, 56, 28, 28, 58, 58, 58, 56, 102, 67, 67, 72, 72, 67, 61, 78, 72, 28, 50, 67, 56, 83, 72, 78,
  67, 78, 72, 67, 61, 72, 67, 94, 67, 67, 61, 28, 28, 28, 47, 56, 33, 56, 56, 50, 56, 56, 28, 56,
  56, 22, 22, 50, 22, 83, 56, 56, 56, 56, 33, 50, 28, 56, 50, 72, 50, 50, 50, 33, 26, 33, 58,
]

pub fn width(text: Str, font_size: F64) -> F64 {
  F64(unicode.nfd(text).char_list().sum(char_width)) * font_size / 100.0
}

fn char_width(c: Char) -> Int {
  if c is ' '..='~' { return ascii_widths[Int(c) - 32] }
  match unicode.char_width(c) {
    0 => 0
    1 => if unicode.is_upper(c) { 72 } else { 58 }
    else => 100
  }
}

expect width("Will", 100.0) == 160.0
expect width("Zoë", 10.0) == width("Zoe", 10.0)
expect width("小桜", 10.0) == 20.0
