// Knits a sweater from a seed, paints it and unravels it, and lays out what has been pinned again.
import random { Rng }
import ./dye { Dye }
import ./grid { Grid }
import ./knitting { Picture, has_shape }
import ./painting { Painting }
import ./pattern { Part, Pattern, Side, Spot, sweater_height, sweater_width }
import ./puzzle { Piece, Puzzle }

// Three stripes read differently backward, so ribs line up only where the rows really turn. Two
// would line up at almost any width, and mislead the meter.
const rib_stripes: [Dye; 3] = [:rust, :dark_rust, :peach]

pub data Sweater { pattern: Pattern, puzzle: Puzzle }

// The sweater as it was before it was unraveled.
type Original { pattern: Pattern, front: Painting, back: Painting }

fn Original.new(edit rng: Rng) -> Original {
  Original {
    pattern: Pattern.new(edit rng),
    front: painting.paint(edit rng, :front),
    back: painting.paint(edit rng, :back),
  }
}

fn Original.picture(self, part: Part) -> Picture {
  claim has_shape(result, @pattern.cut(part).shape)
  claim result.size == @pattern.cut(part).rows

  cut = @pattern.cut(part)
  List.filled_by(cut.rows, row => List.filled_by(cut.shape.stitches_in(row), column => {
    if row < cut.shape.ribbing { return rib_stripes[column % rib_stripes.size] }
    spot = @pattern.spot(part, row, column)
    if spot.side is :front { @front.at(spot.x, spot.y) } else { @back.at(spot.x, spot.y) }
  }))
}

pub fn unraveled(seed: u32) -> Sweater {
  // Each part is on the strand once, as the pattern cuts it, and is still to be found.
  claim result.puzzle.pieces.size == 7
  claim every part: Part { result.puzzle.pieces.any(piece => piece.part == part) }
  claim every piece in result.puzzle.pieces {
    not piece.is_pinned and is_cut_from(result.pattern, piece)
  }

  var rng = random.new(seed)
  original = Original.new(edit rng)

  // A yoke comes first, since it has no ribbing or taper, and so is the easiest to learn on.
  var others = Part.all.filter(part => part is not :front_yoke)
  rng.shuffle(edit others)

  order = [Part.front_yoke] + others
  prove every part: Part { order.has(part) }

  var puzzle = Puzzle.new()
  for count, part in order {
    invariant puzzle.pieces.size == count
    invariant every index, piece in puzzle.pieces {
      piece.part == order[index] and not piece.is_pinned and is_cut_from(original.pattern, piece)
    }

    length = if part is :front_yoke { rng.between(130, 190) } else { rng.between(150, 450) }
    puzzle.add_scrap(scrap(edit rng, original.front, length))
    puzzle.add_piece(part, original.pattern.cut(part).shape, original.picture(part))
  }

  puzzle.add_scrap(scrap(edit rng, original.front, 150))
  Sweater { pattern: original.pattern, puzzle }
}

spec fn is_cut_from(design: Pattern, piece: Piece) -> Bool {
  cut = design.cut(piece.part)
  piece.knitted_as.shape == cut.shape and 0 < piece.picture.size == cut.rows
}

// The yarn that sewed up the seams has the painting's colors in no order, so that a piece doesn't
// stand out from it until it's folded.
fn scrap(edit rng: Rng, source: Painting, length: Int) -> List<Dye> {
  List.filled_by(length, _ => source.at(rng.below(source.width), rng.below(source.height)))
}

// What's at one place on the table.
pub type Patch = bare | missing(Part) | stitch(Dye)

// Each patch that isn't bare is the place of a piece's stitch, and shows it just if that's pinned.
spec fn Sweater.accounts_for(self, patches: Grid<Patch>, side: Side) -> Bool {
  patches.width == sweater_width
    and patches.height == sweater_height
    and every x in 0..sweater_width {
      every y in 0..sweater_height {
        patches.at(x, y) is :bare or @has_patch(Spot { side, x, y }, patches.at(x, y))
      }
    }
}

spec fn Sweater.has_patch(self, spot: Spot, patch: Patch) -> Bool {
  any piece in @puzzle.pieces {
    any row, stitches in piece.picture {
      any column, dye in stitches {
        @pattern.spot(piece.part, row, column) == spot
          and patch == if piece.is_pinned { :stitch(dye) } else { :missing(piece.part) }
      }
    }
  }
}

// No stitch in the piece's lowest `rows` has its place left bare.
spec fn Sweater.lays_out(self, patches: Grid<Patch>, side: Side, piece: Piece, rows: Int) -> Bool {
  every row, stitches in piece.picture {
    row >= rows or every column in 0..stitches.size {
      not is_bare(patches, side, @pattern.spot(piece.part, row, column))
    }
  }
}

spec fn is_bare(patches: Grid<Patch>, side: Side, spot: Spot) -> Bool {
  spot.side == side and patches.has(spot.x, spot.y) and patches.at(spot.x, spot.y) is :bare
}

pub fn Sweater.lay_out(self, side: Side) -> Grid<Patch> {
  claim @accounts_for(result, side)
  claim every piece in @puzzle.pieces { @lays_out(result, side, piece, piece.picture.size) }

  var patches = grid.filled(sweater_width, sweater_height, Patch.bare)
  for index, piece in @puzzle.pieces {
    for row, stitches in piece.picture {
      for column, dye in stitches {
        // A place that has been covered stays covered, even if a later piece overlaps it.
        invariant every done in @puzzle.pieces[..index] {
          @lays_out(patches, side, done, done.picture.size)
        }

        invariant @lays_out(patches, side, piece, row)
        invariant every done in 0..column {
          not is_bare(patches, side, @pattern.spot(piece.part, row, done))
        }

        invariant @accounts_for(patches, side)

        spot = @pattern.spot(piece.part, row, column)
        if spot.side != side { continue }
        patches.put(
          spot.x,
          spot.y,
          if piece.is_pinned { :stitch(dye) } else { :missing(piece.part) },
        )
      }
    }
  }

  patches
}
