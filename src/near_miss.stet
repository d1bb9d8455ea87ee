// Recognizing a folding that has a piece in focus, but begins a few rows from its bottom edge.
import ./dye { Dye }
import ./fold { Setting }
import ./knitting { restores }
import ./puzzle { Piece, Puzzle }

const max_rows_off = 4
const min_rows_left = 4

// Where the piece begins, as seen from the folding's first row. A tie goes to the earlier case.
pub type Direction = lower | higher

// `piece` is a position in the puzzle's pieces.
pub data NearMiss { piece: Size, rows: Size, direction: Direction }

// The nearest miss of a piece that isn't pinned yet.
pub fn find(puzzle: Puzzle, setting: Setting) -> NearMiss? {
  for rows in 1..=max_rows_off {
    for direction in Direction.all {
      piece = tallest_missed(puzzle, setting, rows, direction) else continue
      return NearMiss { piece, rows, direction }
    }
  }

  none
}

fn tallest_missed(puzzle: Puzzle, setting: Setting, rows: Size, direction: Direction) -> Size? {
  var tallest: Size? = none
  for index, piece in puzzle.pieces {
    if piece.is_pinned { continue }
    if tallest is some(best) and puzzle.pieces[best].picture.size >= piece.picture.size { continue }
    if is_off_by(puzzle.strand, setting, piece.picture, rows, direction) { tallest = index }
  }

  tallest
}

fn is_off_by(
  strand: [Dye],
  setting: Setting,
  picture: [List<Dye>],
  rows: Size,
  direction: Direction,
) -> Bool {
  match direction {
    :lower => picture.size - rows >= min_rows_left
      and restores_either_side(strand, setting, picture[rows..], rows_under: 0)
    :higher => restores_either_side(strand, setting, picture, rows_under: rows)
  }
}

// A folding that's an odd number of rows off runs every row the other way.
fn restores_either_side(
  strand: [Dye],
  setting: Setting,
  picture: [List<Dye>],
  rows_under: Size,
) -> Bool {
  restores(strand, setting, picture, rows_under)
    or restores(strand, setting, picture.map(row => row.reversed()), rows_under)
}
