import ./fold { Shape }
import ./knitting { Picture }
import ./pattern { Part }
import ./helpers/swatches { yarn }
import ./sweater

const plain = Shape { width: 4 }
const from_first_unit = Setting { start: 0, shape: plain }

// Each letter stands for a row, from the bottom up, and its capital for that row reversed.
fn chart(rows: Str) -> Picture {
  rows.bytes.map(letter => {
    row = yarn("{Char(letter.lower_ascii())}mmn")
    if letter is 'a'..='z' { row } else { row.reversed() }
  })
}

// Its strand begins with yarn that folds into `shown`, and the pieces lie well beyond that.
fn puzzle_showing(shown: Str, pieces: [Str]) -> Puzzle {
  var puzzle = Puzzle.new(), scrap = List<Dye>()
  knitting.unravel(edit scrap, plain, chart(shown + "llllllll"))
  puzzle.add_scrap(scrap)
  for piece in pieces { puzzle.add_piece(:front_yoke, plain, chart(piece)) }
  puzzle
}

fn found(shown: Str, pieces: [Str]) -> NearMiss? {
  find(puzzle_showing(shown, pieces), from_first_unit)
}

fn lower(rows: Size, piece: Size = 0) -> NearMiss { NearMiss { piece, rows, direction: :lower } }

fn higher(rows: Size, piece: Size = 0) -> NearMiss { NearMiss { piece, rows, direction: :higher } }

test "up to four rows can be cut off, if four are left" {
  expect found("bcdefghi", ["abcdefghi"]) == lower(1)
  expect found("efghi", ["abcdefghi"]) == lower(4)
  expect found("fghi", ["abcdefghi"]) is none
  expect found("cdef", ["abcdef"]) == lower(2)
  expect found("def", ["abcdef"]) is none
}

test "up to four rows can lie under a whole piece" {
  expect found("kabcd", ["abcd"]) == higher(1)
  expect found("kkkkabcd", ["abcd"]) == higher(4)
  expect found(each("abcd", "kkkkkabcd"), ["abcd"]) is none
}

test "every row has to be there, up to the piece's top" {
  expect found(each("bcde", "bckef", "kabcde", "kbcdef"), ["abcdef"]) is none
}

test "a mirror image counts, but only with every row reversed" {
  expect found("BCDE", ["abcde"]) == lower(1)
  expect found("kkABCDE", ["abcde"]) == higher(2)
  expect found(each("BCDe", "kaBcDe"), ["abcde"]) is none
}

test "the fewest rows win, then lower, then the taller piece, then the earlier" {
  expect found("cdefg", ["abcdefg", "defg"]) == higher(1, piece: 1)
  expect found("bcdefgh", ["cdefgh", "abcde"]) == lower(1, piece: 1)
  expect found("bcdef", ["abcde", "abcdef", "kbcde"]) == lower(1, piece: 1)
  expect found("bcde", ["abcde", "kbcde"]) == lower(1, piece: 0)
}

test "a pinned piece isn't a near miss, and doesn't hide one" {
  var puzzle = puzzle_showing("cdefg", ["bcdefg", "abcdef"])
  expect puzzle.pin(puzzle.pieces[0].knitted_as) == :pinned(0)
  expect find(puzzle, from_first_unit) == lower(2, piece: 1)
  expect puzzle.pin(puzzle.pieces[1].knitted_as) == :pinned(1)
  expect find(puzzle, from_first_unit) is none
}

test "the rows under a piece can be of any shape, and the strand can end with it" {
  var puzzle = Puzzle.new()
  puzzle.add_scrap(yarn("k".repeat(8 + 4 + 4)))
  puzzle.add_piece(:collar, Shape { width: 6 }, [yarn("abcdef"), yarn("ghijkl")])
  shape = Shape { width: 4, ribbing: 1, taper: 2 }
  expect find(puzzle, Setting { start: 0, shape }) == higher(3)
  expect find(puzzle, Setting { start: each(1, puzzle.strand.size), shape }) is none
}

// Each row's first unit on the strand, its units and its stitches.
fn layout(setting: Setting, count: Size) -> List<(Int, Int, Int)> {
  var rows = List<(Int, Int, Int)>(), unit = Int(setting.start)
  for row in 0..count {
    rows.push((unit, setting.shape.units_in(row), setting.shape.stitches_in(row)))
    unit += setting.shape.units_in(row)
  }

  rows
}

// A model that never looks at a color. It goes by where each piece's rows were really knitted.
fn true_misses(puzzle: Puzzle, setting: Setting) -> List<NearMiss> {
  var misses = List<NearMiss>()
  for index, piece in puzzle.pieces {
    height = piece.picture.size
    (knitted, folded) = (layout(piece.knitted_as, height), layout(setting, height + 4))
    for rows in 1..=4 {
      left = height - rows
      if left >= 4 and folded[..left] == knitted[rows..] { misses.push(lower(rows, index)) }
      if folded[rows..rows + height] == knitted { misses.push(higher(rows, index)) }
    }
  }

  misses
}

fn units_for(shape: Shape, rows: Size) -> Int {
  List.filled_by(rows, row => shape.units_in(row)).sum()
}

// Foldings that start up to five rows from the piece's bottom edge, with any ribbing.
fn settings_around(own: Setting, extra_width: Int) -> List<Setting> {
  width = fold.Width.of(own.shape.width + extra_width) else return []
  var settings = List<Setting>()
  for ribbing in 0..=fold.max_ribbing {
    shape = Shape { width, ribbing, taper: own.shape.taper }
    for rows in 0..=5 {
      settings.push(Setting { start: own.start + units_for(own.shape, rows), shape })
      start = Size.of(own.start - units_for(shape, rows)) else continue
      settings.push(Setting { start, shape })
    }
  }

  settings
}

test "on a real sweater, a near miss is found just where a piece truly begins that far off" (
  seed: u32,
  part: Part,
) {
  set_time_limit(120s)  // Each run tries some two hundred foldings.
  puzzle = sweater.unraveled(seed).puzzle
  piece = puzzle.pieces.first_where(piece => piece.part == part) else panic("a piece is missing")
  settings = [0, 2].flat_map(extra_width => settings_around(piece.knitted_as, extra_width))
  expect settings.any(setting => find(puzzle, setting) is not none)
  for setting in settings {
    misses = true_misses(puzzle, setting)
    expect misses.size <= 1 and find(puzzle, setting) == misses.first()
  }
}
