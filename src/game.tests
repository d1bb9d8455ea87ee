import ./helpers/swatches { letters }

fn after(moves: [Move]) -> Game {
  var game = Game.new(1)
  for move in moves { game.apply(move) }
  game
}

// A row's letters as the screen shows them.
fn seen(game: Game, row: Row) -> List<u8> {
  if game.folding.is_turned { letters(row).bytes.reversed() } else { letters(row).into_bytes() }
}

test "the dials stop at their ends" {
  expect after([:slide(-1), :widen(-99), :rib(-1), :taper(-1)]).folding.setting
    == Setting { start: 0, shape: Shape { width: 4 } }
  expect after([:widen(99), :rib(99), :taper(99)]).folding.setting.shape
    == Shape { width: 36, ribbing: 8, taper: 8 }
  expect after([:to_last, :slide(99)]).folding.setting.start == Game.new(1).length()
}

test "straightening keeps the start and the width" {
  expect after([:slide(5), :rib(2), :taper(3), :straighten]).folding.setting
    == after([:slide(5)]).folding.setting
}

test "scrolling moves by whole rows, of twice the yarn in ribbing" {
  expect after([:slide(5), :scroll(3)]).folding.setting.start == 5 + 3 * 24
  expect after([:slide(5), :scroll(3), :scroll(-10)]).folding.setting.start == 5
  expect after([:rib(1), :scroll(1)]).folding.setting.start == 48
}

test "scrolling stops short of the strand's end, to stay on a whole row" {
  expect after([:to_last, :slide(-5), :scroll(10)]).folding.setting.start
    == Game.new(1).length() - 5
}

test "the rows above any ribbing face the same way after a scroll" (
  width: fold.Width,
  ribbing: fold.Ribbing,
  is_turned: Bool,
  rows: i8,
) {
  setting = Setting { start: 1000, shape: Shape { width, ribbing } }
  first = Game { ..Game.new(1), folding: Folding { setting, is_turned } }
  var scrolled = copy first
  scrolled.apply(:scroll(rows))
  (earlier, later) = if rows < 0 { (scrolled, first) } else { (first, scrolled) }
  same_row = ribbing + (later.folding.setting.start - earlier.folding.setting.start) / width
  expect seen(later, later.rows(ribbing + 1)[ribbing])
    == seen(earlier, earlier.rows(same_row + 1)[same_row])
}

test "the picture holds still as it scrolls, above the start and below it" {
  rows = each(1..=4)
  first = after([])
  later = after([:scroll(i8(rows))])
  expect (later.rows_before(4) + later.rows(6 - rows)).map(row => seen(later, row))
    == first.rows(6).map(row => seen(first, row))
}

test "a pin moves on to the end of its piece" {
  var game = Game.new(1)
  piece = game.sweater.puzzle.pieces[each(0..7)]
  game.folding.setting = piece.knitted_as
  expect game.pin() is :pinned(_)
  expect game.folding.setting
    == Setting { start: piece.end, shape: Shape { width: piece.knitted_as.shape.width } }
}

test "the strand can be folded after any moves" (moves: List<Move>) {
  game = after(moves)
  expect game.rows(30).size == 30 and game.rows_before(4).size <= 4
}

test "a game's progress rebuilds it from its seed" (seed: u32, pins: [Bool; 7], moves: List<Move>) {
  var played = Game.new(seed), rebuilt = Game.new(seed)
  for index, is_pinned in pins {
    if not is_pinned { continue }
    played.folding.setting = played.sweater.puzzle.pieces[index].knitted_as
    expect played.pin() == :pinned(index)
  }

  for move in moves { played.apply(move) }
  rebuilt.restore(played.progress())
  expect rebuilt == played
  expect played.progress().is_finished() == not pins.has(false)
}
