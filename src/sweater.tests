import ./fold { Setting, Shape }
import ./meter

test "a seed always gives the same strand, and another seed a different one" {
  expect unraveled(1).puzzle == unraveled(1).puzzle
  expect unraveled(1).puzzle.strand != unraveled(2).puzzle.strand
}

test "the front yoke comes first, and there's scrap on both sides of every piece" (seed: u32) {
  puzzle = unraveled(seed).puzzle
  expect puzzle.pieces[0].part is :front_yoke

  var end = 0
  for piece in puzzle.pieces {
    expect piece.knitted_as.start > end
    end = piece.end
  }

  expect puzzle.strand.size > end
}

test "any other piece can come second" {
  seconds = List.filled_by(40, seed => unraveled(u32(seed)).puzzle.pieces[1].part)
  expect Set.of(seconds).size == 6
}

test "pinning every piece rebuilds the painting, with no sheep cut off" (seed: u32, side: Side) {
  check_rebuilt(seed, side)
}

test "a hoof stays on the narrowest sleeve" { check_rebuilt(each(186, 1411), each(Side.all)) }

fn ribbed_spots(design: Pattern) -> Map<Spot, Dye> {
  var ribs = Map<Spot, Dye>()
  for part in Part.all {
    shape = design.cut(part).shape
    for row in 0..shape.ribbing {
      for column in 0..shape.width {
        ribs[design.spot(part, row, column)] = rib_stripes[column % 3]
      }
    }
  }

  ribs
}

fn check_rebuilt(seed: u32, side: Side) {
  var sweater = unraveled(seed), rng = random.new(seed)
  original = Original.new(edit rng)
  expect Part.all.all(part => sweater.puzzle.pieces.count(piece => piece.part == part) == 1)
  for index, piece in copy sweater.puzzle.pieces {
    expect sweater.puzzle.pin(piece.knitted_as) == :pinned(index)
  }

  (patches, ribs) = (sweater.lay_out(side), ribbed_spots(sweater.pattern))
  for y in 0..sweater_height {
    for x in 0..sweater_width {
      painted = if side is :front { original.front.at(x, y) } else { original.back.at(x, y) }
      is_sheep = painted is :fleece | :curl | :soot | :wood
      rib = ribs.get(Spot { side, x, y })
      expect rib is none or not is_sheep
      match patches.at(x, y) {
        :stitch(dye) => expect dye == (rib else painted)
        :bare => expect not is_sheep
        :missing(part) => panic("the {part.title} is missing")
      }
    }
  }
}

test "any piece can be the first to be pinned" (seed: u32) { check_pinned_first(seed) }

test "a sleeve isn't taken for the collar, though its cuff is as tall" {
  check_pinned_first(each(3, 41, 73, 149))
}

fn check_pinned_first(seed: u32) {
  unpinned = unraveled(seed).puzzle
  for index, piece in unpinned.pieces {
    var puzzle = copy unpinned
    expect puzzle.pin(piece.knitted_as) == :pinned(index)
  }
}

// The starts from which some folding shows the picture. Its outline settles the width and taper.
fn starts_showing(strand: [Dye], shape: Shape, picture: Picture) -> List<Int> {
  first_row: Picture = [picture[0]]
  List.filled_by(strand.size, start => start).filter(start => {
    // Nearly every start fails on the first row, which is either ribbed or plain.
    is_shown_with_ribbing(strand, Setting { start, shape }, first_row, up_to: 1)
      and is_shown_with_ribbing(strand, Setting { start, shape }, picture, up_to: fold.max_ribbing)
  })
}

fn is_shown_with_ribbing(
  strand: [Dye],
  setting: Setting,
  picture: Picture,
  up_to: fold.Ribbing,
) -> Bool {
  for ribbing in 0..=up_to {
    ribbed = Setting { ..setting, shape: Shape { ..setting.shape, ribbing } }
    if knitting.restores(strand, ribbed, picture) { return true }
  }

  false
}

test "a piece shows only on its own stretch of the strand" (seed: u32) {
  set_time_limit(120s)  // Each run looks for every piece from every start.
  puzzle = unraveled(seed).puzzle
  for piece in puzzle.pieces {
    Setting { start, shape } = piece.knitted_as

    // The collar is all doubled yarn, so it looks the same from one unit later.
    expected: List<Int> = if piece.part is :collar { [start, start + 1] } else { [start] }
    expect starts_showing(puzzle.strand, shape, piece.picture) == expected
  }
}

// The screen may mirror a folding, but a pin judges it unmirrored. So yarn that folded into a
// piece's mirror image could look exactly right, and be refused.
test "no folding gives a piece's mirror image" (seed: u32) {
  set_time_limit(120s)
  puzzle = unraveled(seed).puzzle
  for piece in puzzle.pieces {
    mirrored = piece.picture.map(row => row.reversed())
    expect starts_showing(puzzle.strand, piece.knitted_as.shape, mirrored) == []
  }
}

test "only a pinned piece shows on the sweater" {
  var sweater = unraveled(1)
  expect sweater.lay_out(:front).at(39, 10) == :missing(:front_yoke)
  _ = sweater.puzzle.pin(sweater.puzzle.pieces[0].knitted_as)
  expect sweater.lay_out(:front).at(39, 10) is :stitch(_)
  expect sweater.lay_out(:front).at(39, 30) == :missing(:front_body)
  expect sweater.lay_out(:back).at(39, 10) == :missing(:back_yoke)
}

// The settings whose start, width, ribbing or taper is one more or one less. Scrolling by a row
// isn't among them, since that can agree as well as the piece does.
fn off_by_one(setting: Setting) -> List<Setting> {
  shape = setting.shape
  [-1, 1].flat_map(step => {
    var found: List<Setting> = [
      Setting { ..setting, start: setting.start + step },
      Setting { ..setting, shape: Shape { ..shape, width: shape.width + step } },
    ]
    if fold.Ribbing.of(shape.ribbing + step) is some(ribbing) {
      found.push(Setting { ..setting, shape: Shape { ..shape, ribbing } })
    }

    if fold.Taper.of(shape.taper + step) is some(taper) {
      found.push(Setting { ..setting, shape: Shape { ..shape, taper } })
    }

    found
  })
}

test "a piece's rows agree better than at a wrong setting with one dial off by one" (seed: u32) {
  puzzle = unraveled(seed).puzzle
  for piece in puzzle.pieces {
    right = meter.overall(fold.fold(puzzle.strand, piece.knitted_as, piece.picture.size))
    for setting in off_by_one(piece.knitted_as) {
      if knitting.restores(puzzle.strand, setting, piece.picture) { continue }
      wrong = meter.overall(fold.fold(puzzle.strand, setting, piece.picture.size))
      expect wrong.matching * right.compared < right.matching * wrong.compared
    }
  }
}

// These are the only two cases among the seeds below 100,000. The meter can't know that a row of
// scrap has taken the place of one of the piece's.
test "a yoke that's scrolled by a row can agree as well, and is still refused" {
  (seed, part, rows) = each((u32(2506), Part.front_yoke, -1), (u32(29_345), Part.back_yoke, 1))
  var puzzle = unraveled(seed).puzzle
  piece = puzzle.pieces.first_where(piece => piece.part == part) else panic("a piece is missing")
  own = piece.knitted_as
  scrolled = Setting { ..own, start: own.start + rows * own.shape.width }
  right = meter.overall(fold.fold(puzzle.strand, own, piece.picture.size))
  wrong = meter.overall(fold.fold(puzzle.strand, scrolled, piece.picture.size))
  expect wrong.matching * right.compared >= right.matching * wrong.compared
  expect puzzle.pin(scrolled) == :no_match
}
