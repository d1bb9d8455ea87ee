// Colors that are chosen by hand for each kind of terminal. Left to itself, the library would take
// the nearest of 16, which gives several dyes the same one.
import colors { ColorSupport }
import extra/tui { Color }

// `code` is the color's number on a terminal that has 256 of them, and `basic` on one that has 16.
pub data Shade { code: u8, basic: u8 } where basic < 16

pub fn Shade.on(self, palette: ColorSupport) -> Color {
  :numbered(if palette is :ansi16 { @basic } else { @code })
}

pub spec fn look_different(one: Shade, other: Shade) -> Bool {
  every palette: ColorSupport { one.on(palette) != other.on(palette) }
}
