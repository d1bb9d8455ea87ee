fn count(painting: Painting, dye: Dye) -> Int {
  var total = 0
  for y in 0..painting.height {
    for x in 0..painting.width {
      if painting.at(x, y) == dye { total += 1 }
    }
  }

  total
}

test "a sprite can face either way, and its background shows through" {
  var painting = grid.filled(4, 2, Dye.grass)
  stamp(edit painting, "w.k", 0, 0)
  stamp(edit painting, "w.k", 0, 1, is_mirrored: true)
  expect painting.at(0, 0) is :fleece and painting.at(0, 1) is :soot
  expect count(painting, :grass) == 4
}

test "each side has four ewes, a ram and three lambs, and none hides another" (
  seed: u32,
  side: Side,
) {
  var rng = random.new(seed)
  painting = paint(edit rng, side)
  expect standing_sheep.count("c") == grazing_sheep.count("c")
  expect count(painting, :curl)
    == 4 * standing_sheep.count("c") + ram.count("c") + 3 * lamb.count("c")
}
