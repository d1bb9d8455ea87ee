import ./fold { Shape }
import ./knitting { Picture }
import ./swatches { yarn }

const plain = Shape { width: 4 }
const from_first_unit = Setting { start: 0, shape: plain }

// Each letter stands for a row, from the bottom up, and its capital for that row reversed.
fn chart(rows: Str) -> Picture {
  rows.bytes.map(letter => {
    row = yarn("{Char(letter.lower_ascii())}mmn")
    if letter is 'a'..='z' { row } else { row.reversed() }
  })
}

// Its strand begins with yarn that folds into `shown`, and the pieces lie well beyond that.
fn puzzle_showing(shown: Str, pieces: [Str]) -> Puzzle {
  var puzzle = Puzzle.new(), scrap = List<Dye>()
  knitting.unravel(edit scrap, plain, chart(shown + "llllllll"))
  puzzle.add_scrap(scrap)
  for piece in pieces { puzzle.add_piece(:front_yoke, plain, chart(piece)) }
  puzzle
}

fn found(shown: Str, pieces: [Str]) -> NearMiss? {
  find(puzzle_showing(shown, pieces), from_first_unit)
}

fn lower(rows: Size, piece: Size = 0) -> NearMiss { NearMiss { piece, rows, direction: :lower } }

fn higher(rows: Size, piece: Size = 0) -> NearMiss { NearMiss { piece, rows, direction: :higher } }

test "up to four rows can be cut off, if four are left" {
  expect found("bcdefghi", ["abcdefghi"]) == lower(1)
  expect found("efghi", ["abcdefghi"]) == lower(4)
  expect found("fghi", ["abcdefghi"]) is none
  expect found("cdef", ["abcdef"]) == lower(2)
  expect found("def", ["abcdef"]) is none
}

test "up to four rows can lie under a whole piece" {
  expect found("kabcd", ["abcd"]) == higher(1)
  expect found("kkkkabcd", ["abcd"]) == higher(4)
  expect found(each("abcd", "kkkkkabcd"), ["abcd"]) is none
}

test "every row has to be there, up to the piece's top" {
  expect found(each("bcde", "bckef", "kabcde", "kbcdef"), ["abcdef"]) is none
}

test "a mirror image counts, but only with every row reversed" {
  expect found("BCDE", ["abcde"]) == lower(1)
  expect found("kkABCDE", ["abcde"]) == higher(2)
  expect found(each("BCDe", "kaBcDe"), ["abcde"]) is none
}

test "the fewest rows win, then lower, then the taller piece, then the earlier" {
  expect found("cdefg", ["abcdefg", "defg"]) == higher(1, piece: 1)
  expect found("bcdefgh", ["cdefgh", "abcde"]) == lower(1, piece: 1)
  expect found("bcdef", ["abcde", "abcdef", "kbcde"]) == lower(1, piece: 1)
  expect found("bcde", ["abcde", "kbcde"]) == lower(1, piece: 0)
}

test "a pinned piece isn't a near miss, and doesn't hide one" {
  var puzzle = puzzle_showing("cdefg", ["bcdefg", "abcdef"])
  expect puzzle.pin(puzzle.pieces[0].knitted_as) == :pinned(0)
  expect find(puzzle, from_first_unit) == lower(2, piece: 1)
  expect puzzle.pin(puzzle.pieces[1].knitted_as) == :pinned(1)
  expect find(puzzle, from_first_unit) is none
}

test "the rows under a piece can be of any shape, and the strand can end with it" {
  var puzzle = Puzzle.new()
  puzzle.add_scrap(yarn("k".repeat(8 + 4 + 4)))
  puzzle.add_piece(:collar, Shape { width: 6 }, [yarn("abcdef"), yarn("ghijkl")])
  shape = Shape { width: 4, ribbing: 1, taper: 2 }
  expect find(puzzle, Setting { start: 0, shape }) == higher(3)
  expect find(puzzle, Setting { start: each(1, puzzle.strand.size), shape }) is none
}
