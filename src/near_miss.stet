// Recognizing a folding that has a piece in focus, but begins a few rows from its bottom edge,
// and saying so.
import ./dye { Dye }
import ./fold { Setting }
import ./knitting { restores, shows_above }
import ./puzzle { Puzzle }

const max_rows_off = 4
const min_rows_left = 4

const no_piece = "No piece looks like that. Is it sharp, with its bottom edge on the first row?"

// Where the piece begins, as seen from the folding's first row. A tie goes to the earlier case.
type Direction = lower | higher

// `piece` is a position in the puzzle's pieces.
data NearMiss { piece: Size, rows: Size, direction: Direction }

// The folding shows that unpinned piece without its lowest rows, or whole on top of other rows.
spec fn fits(puzzle: Puzzle, setting: Setting, miss: NearMiss) -> Bool {
  piece = puzzle.pieces.get(miss.piece) else return false
  not piece.is_pinned and 1 <= miss.rows <= 4 and match miss.direction {
    :lower => piece.picture.size >= miss.rows + 4
      and shows_either_side(puzzle.strand, setting, piece.picture[miss.rows..], 0)
    :higher => shows_either_side(puzzle.strand, setting, piece.picture, miss.rows)
  }
}

spec fn shows_either_side(
  strand: [Dye],
  setting: Setting,
  picture: [List<Dye>],
  rows_under: Int,
) -> Bool {
  shows_above(strand, setting, picture, rows_under)
    or shows_above(strand, setting, picture.map(row => row.reversed()), rows_under)
}

// The fewest rows come first, then lower before higher, and then the taller piece.
spec fn comes_before(puzzle: Puzzle, one: NearMiss, other: NearMiss) -> Bool {
  require one.piece < puzzle.pieces.size, other.piece < puzzle.pieces.size

  if one.rows != other.rows { return one.rows < other.rows }
  if one.direction != other.direction { return one.direction is :lower }
  puzzle.pieces[one.piece].picture.size > puzzle.pieces[other.piece].picture.size
}

spec fn fits_best(puzzle: Puzzle, setting: Setting, miss: NearMiss) -> Bool {
  fits(puzzle, setting, miss) and every other: NearMiss {
    if fits(puzzle, setting, other) { not comes_before(puzzle, other, miss) }
  }
}

spec fn cuts_off_ribbing(puzzle: Puzzle, miss: NearMiss) -> Bool {
  require miss.piece < puzzle.pieces.size

  ribbing = puzzle.pieces[miss.piece].knitted_as.shape.ribbing
  miss.direction is :lower and any row in 0..miss.rows { row < ribbing }
}

// The notice tells of the best near miss, or says that there's none.
pub spec fn explains(notice: Str, puzzle: Puzzle, setting: Setting) -> Bool {
  if every miss: NearMiss { not fits(puzzle, setting, miss) } { return notice == no_piece }
  any miss: NearMiss {
    fits_best(puzzle, setting, miss) and notice == nearly(miss, cuts_off_ribbing(puzzle, miss))
  }
}

// Why a folding that shows no piece can't be pinned.
pub fn refusal(puzzle: Puzzle, setting: Setting) -> Text {
  claim explains(result, puzzle, setting)

  miss = find(puzzle, setting) else return no_piece

  // Ribbing is at the bottom, so a piece that has any loses some with its lowest row.
  nearly(miss, miss.direction is :lower and puzzle.pieces[miss.piece].knitted_as.shape.ribbing > 0)
}

fn nearly(miss: NearMiss, lacks_ribbing: Bool) -> Text {
  ending = if lacks_ribbing { ", with ribbing." } else { "." }
  "Nearly! It begins {miss.rows.with_noun("row", "rows")} {miss.direction.name}{ending}"
}

// The nearest miss of a piece that isn't pinned yet.
fn find(puzzle: Puzzle, setting: Setting) -> NearMiss? {
  claim if result is some(miss) { fits_best(puzzle, setting, miss) }
  claim if result is none {
    every miss: NearMiss { not fits(puzzle, setting, miss) }
  }

  for rows in 1..=max_rows_off {
    for direction in Direction.all {
      piece = tallest_missed(puzzle, setting, rows, direction) else continue
      return NearMiss { piece, rows, direction }
    }
  }

  none
}

fn tallest_missed(puzzle: Puzzle, setting: Setting, rows: Size, direction: Direction) -> Size? {
  proved require 1 <= rows <= max_rows_off

  claim if result is some(piece) { fits(puzzle, setting, NearMiss { piece, rows, direction }) }
  claim every other: NearMiss {
    if other.rows == rows and other.direction == direction and fits(puzzle, setting, other) {
      result is some(piece)
        and puzzle.pieces[other.piece].picture.size <= puzzle.pieces[piece].picture.size
    }
  }

  var tallest: Size? = none
  for index, piece in puzzle.pieces {
    if piece.is_pinned { continue }
    if tallest is some(best) and puzzle.pieces[best].picture.size >= piece.picture.size { continue }
    if is_off_by(puzzle.strand, setting, piece.picture, rows, direction) { tallest = index }
  }

  tallest
}

fn is_off_by(
  strand: [Dye],
  setting: Setting,
  picture: [List<Dye>],
  rows: Size,
  direction: Direction,
) -> Bool {
  match direction {
    :lower => picture.size - rows >= min_rows_left
      and restores_either_side(strand, setting, picture[rows..], rows_under: 0)
    :higher => restores_either_side(strand, setting, picture, rows_under: rows)
  }
}

// A folding that's an odd number of rows off runs every row the other way.
fn restores_either_side(
  strand: [Dye],
  setting: Setting,
  picture: [List<Dye>],
  rows_under: Size,
) -> Bool {
  claim result == shows_either_side(strand, setting, picture, rows_under)

  restores(strand, setting, picture, rows_under)
    or restores(strand, setting, picture.map(row => row.reversed()), rows_under)
}
