import ./helpers/swatches { yarn }

const yoke = Setting { start: 2, shape: Shape { width: 4 } }
const collar = Setting { start: 11, shape: Shape { width: 4, ribbing: 2 } }

fn small_puzzle() -> Puzzle {
  var puzzle = Puzzle.new()
  puzzle.add_scrap(yarn("mm"))
  puzzle.add_piece(:front_yoke, yoke.shape, [yarn("abcd"), yarn("efgh")])
  puzzle.add_scrap(yarn("m"))
  puzzle.add_piece(:collar, collar.shape, [yarn("ijkl"), yarn("ijka")])
  puzzle.add_scrap(yarn("m"))
  puzzle
}

test "pinning every piece, in any order, solves the puzzle" {
  var puzzle = small_puzzle()
  expect puzzle.pin(collar) == :pinned(1)
  expect puzzle.pinned_count() == 1 and not puzzle.is_solved()
  expect puzzle.pin(collar) == :already_pinned(1)
  expect puzzle.pin(yoke) == :pinned(0)
  expect puzzle.is_solved()
}

test "a wrong pin changes nothing" {
  var puzzle = small_puzzle()
  expect puzzle.pin(Setting { ..yoke, start: each(1, 3, 6, 1000) }) == :no_match
  expect puzzle == small_puzzle()
}

test "another setting that gives the same picture is accepted" {
  // The collar ends before more ribbing or a taper would show, and its doubled units look the same
  // from one unit later.
  shape = Shape { width: 4, ribbing: each(2, 5), taper: each(0, 1) }
  var puzzle = small_puzzle()
  expect puzzle.pin(Setting { start: each(11, 12), shape }) == :pinned(1)
}

test "so is another stretch that has the same colors" {
  var puzzle = small_puzzle()
  start = puzzle.strand.size
  puzzle.add_scrap(yarn("abcdhgfe"))
  expect puzzle.pin(Setting { ..yoke, start }) == :pinned(0)
}

test "two pieces that look alike can both be pinned" {
  var puzzle = small_puzzle()
  puzzle.add_piece(:back_yoke, yoke.shape, [yarn("abcd"), yarn("efgh")])
  expect puzzle.pin(yoke) == :pinned(0)
  expect puzzle.pin(yoke) == :pinned(2)
}

test "a folding that shows two pieces pins the taller first" {
  var puzzle = small_puzzle()
  puzzle.add_piece(:left_sleeve, collar.shape, [yarn("ijkl"), yarn("ijka"), yarn("bcde")])
  sleeve = puzzle.pieces[2].knitted_as
  expect puzzle.pin(sleeve) == :pinned(2)
  expect puzzle.pin(sleeve) == :pinned(1)
  expect puzzle.pin(sleeve) == :already_pinned(2)
}
