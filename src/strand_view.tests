test "at its own setting, a piece is drawn whole, centered and the right way up" {
  puzzle = Game.new(1).sweater.puzzle
  piece = puzzle.pieces[each(0..7)]
  is_turned = each(false, true)
  rows = fold.fold(puzzle.strand, piece.knitted_as, rows_above_start)
  drawn = row_pixels(rows, rows_above_start, is_turned)
  for row, stitches in piece.picture {
    for column, dye in stitches {
      x = (max_width - stitches.size) / 2
        + if is_turned { stitches.size - 1 - column } else { column }
      expect drawn.at(x, rows_above_start - 1 - row) == dye.code
    }
  }
}
