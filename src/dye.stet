// The colors of the wool.

// `code` is the color's number on a terminal that has 256 of them.
pub table Dye | code: u8 {
  sky         | 117
  pale_sky    | 153
  sun         | 220
  hill        | 65
  grass       | 107
  dark_grass  | 64
  fleece      | 231
  curl        | 252
  soot        | 16
  poppy       | 203
  wood        | 94
  rust        | 167
  dark_rust   | 88
  peach       | 216
}

// If two dyes looked the same, a folding could look like a piece and still be refused.
claim every one: Dye {
  every other: Dye { one == other or one.code != other.code }
}
