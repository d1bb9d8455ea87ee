fn count(painting: Painting, dye: Dye) -> Int {
  var total = 0
  for y in 0..painting.height {
    for x in 0..painting.width {
      if painting.at(x, y) == dye { total += 1 }
    }
  }

  total
}

test "a sprite can face either way, and its background shows through" {
  var painting = grid.filled(4, 2, Dye.grass)
  stamp(edit painting, "w.k", 0, 0)
  stamp(edit painting, "w.k", 0, 1, is_mirrored: true)
  expect painting.at(0, 0) is :fleece and painting.at(0, 1) is :soot
  expect count(painting, :grass) == 4
}

test "each side has four ewes, a ram and three lambs, and none hides another" (
  seed: u32,
  side: Side,
) {
  var rng = random.new(seed)
  painting = paint(edit rng, side)
  expect standing_sheep.count("c") == grazing_sheep.count("c")
  expect count(painting, :curl)
    == 4 * standing_sheep.count("c") + ram.count("c") + 3 * lamb.count("c")
}

// How many times a sprite appears with none of it hidden, facing either way.
fn count_whole(painting: Painting, sprite: Str) -> Int {
  var total = 0
  for is_mirrored in [false, true] {
    rows = sprite.lines()
      .map(line => if is_mirrored { line.bytes.reversed().map(ink) } else { line.bytes.map(ink) })
    for top in 0..=painting.height - rows.size {
      for left in 0..=painting.width - rows[0].size {
        if appears_at(painting, rows, left, top) { total += 1 }
      }
    }
  }

  total
}

fn appears_at(painting: Painting, rows: [List<Dye?>], left: Int, top: Int) -> Bool {
  for y, row in rows {
    for x, dye in row {
      if dye is not none and painting.at(left + x, top + y) != dye { return false }
    }
  }

  true
}

test "every sheep is whole, from its head to its hooves" (seed: u32, side: Side) {
  var rng = random.new(seed)
  painting = paint(edit rng, side)
  expect count_whole(painting, standing_sheep) + count_whole(painting, grazing_sheep) == 4
  expect count_whole(painting, ram) == 1
  expect count_whole(painting, lamb) == 3
}
