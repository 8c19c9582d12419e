// The picture's colors.
import colors { Color }

pub const paper = colors.rgb(0xfb, 0xf8, 0xf1)
pub const ink = colors.rgb(0x24, 0x22, 0x2b)
pub const faint_ink = colors.rgb(0x6b, 0x66, 0x70)
pub const alarm = colors.rgb(0xb3, 0x26, 0x1e)
pub const rule = colors.rgb(0xe6, 0xe0, 0xd4)

// Dark and light take turns, so that neighbors differ even to someone who can't tell their hues
// apart.
const fills: List<Text> = [
  "#7b4b94", "#f2b880", "#2f7f79", "#e9a3ad", "#3d5a98", "#b5cc7a", "#b5483a", "#8fc7d9",
  "#55703a", "#f0c850", "#9c3d68", "#9fd6b8", "#8a5a33", "#bfb0e3", "#28566b", "#d9c7a0",
]

const hue_turn = 0.45  // In radians.

// The color of the band that's `level` places from the bottom.
pub fn fill(level: Int) -> Color {
  base = colors.parse(fills[level % fills.size]) else panic("the fills are colors")
  if level < fills.size { return base }

  // Each time that the fills run out, they're used again with their hues turned.
  (lightness, a, b) = base.to_oklab()
  turn = F64(level / fills.size) * hue_turn
  colors.oklab(lightness + 0.05, a * turn.cos() - b * turn.sin(), a * turn.sin() + b * turn.cos())
}

// The color for text that's written on `background`.
pub fn ink_on(background: Color) -> Color {
  if background.to_oklab().0 < 0.65 { paper } else { ink }
}

test "no two bands of a large cast have the same color" {
  expect Set.of(List.filled_by(100, level => fill(level).rgba)).size == 100
}
