// The colors of the wool.
import ./shade { Shade, look_different }

// The columns are a Shade's. Of the 16 basic colors, the table and the missing pieces have the
// rest.
pub table Dye | code: u8 | basic: u8 {
  sky         | 117      | 14
  pale_sky    | 153      | 12
  sun         | 220      | 11
  hill        | 65       | 6
  grass       | 107      | 10
  dark_grass  | 64       | 2
  fleece      | 231      | 15
  curl        | 252      | 7
  soot        | 16       | 0
  poppy       | 203      | 5
  wood        | 94       | 3
  rust        | 167      | 9
  dark_rust   | 88       | 1
  peach       | 216      | 13
}

pub fn Dye.shade(self) -> Shade { Shade { code: @code, basic: @basic } }

// If two dyes looked the same, a folding could look like a piece and still be refused.
claim every one: Dye {
  every other: Dye { one == other or look_different(one.shade(), other.shade()) }
}
