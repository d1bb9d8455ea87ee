fn pattern_for(seed: u32) -> Pattern {
  var rng = random.new(seed)
  Pattern.new(edit rng)
}

test "no two pieces have the same shape" (seed: u32) {
  pattern = pattern_for(seed)
  shapes = Part.all.map(part => pattern.cut(part).shape)
  expect shapes.all(shape => shapes.count(other => other == shape) == 1)
}

test "no piece grows wider than the widest folding" (seed: u32, part: Part) {
  cut = pattern_for(seed).cut(part)
  expect cut.shape.stitches_in(cut.rows - 1) <= fold.max_width
}

test "the pieces fit together, with no overlap and no gap at a seam" (seed: u32) {
  pattern = pattern_for(seed)
  var covered = Set<Spot>()
  for part in Part.all {
    cut = pattern.cut(part)
    for row in 0..cut.rows {
      for column in 0..cut.shape.stitches_in(row) {
        spot = pattern.spot(part, row, column)
        expect 0 <= spot.x < sweater_width and 0 <= spot.y < sweater_height
        expect not covered.has(spot)
        covered.add(spot)
      }
    }
  }

  for side in Side.all {
    for x in 2..sweater_width - 2 { expect covered.has(Spot { side, x, y: 12 }) }
    for y in 0..sweater_height { expect covered.has(Spot { side, x: sweater_width / 2, y }) }
  }
}

test "the left sleeve is on the wearer's left" (seed: u32) {
  pattern = pattern_for(seed)
  for column in 0..pattern.cut(:left_sleeve).shape.width {
    spot = pattern.spot(:left_sleeve, 0, column)
    expect (spot.x > sweater_width / 2) == (spot.side is :front)
  }
}

test "a yoke or a body lies on the sweater as it was seen when folded" (seed: u32) {
  pattern = pattern_for(seed)
  for part in [Part.front_yoke, :front_body, :back_yoke, :back_body] {
    (cut, corner) = (pattern.cut(part), pattern.spot(part, 0, 0))
    expect part.title.starts_with(corner.side.name)
    for row in 0..cut.rows {
      for column in 0..cut.shape.width {
        expect pattern.spot(part, row, column)
          == Spot { ..corner, x: corner.x + column, y: corner.y - row }
      }
    }
  }
}
