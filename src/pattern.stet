// The knitting pattern: the shape of each piece, and where its stitches lie on the sweater.
import random { Rng }
import ./fold { Ribbing, Shape, Taper, Width }

// Laid flat with its arms out, each side of the sweater fits in this many stitches.
pub const sweater_width = 78
pub const sweater_height = 40

const collar_rows = 4
const sleeve_rows = 23

// How many stitches lower the top of a cuff lies than the shoulder.
const sleeve_droop = 4

pub table Part | title: Str {
  front_yoke   | "front yoke"
  front_body   | "front body"
  back_yoke    | "back yoke"
  back_body    | "back body"
  left_sleeve  | "left sleeve"
  right_sleeve | "right sleeve"
  collar       | "collar"
}

pub type Side = front | back

// A place on the sweater, counted from the top left of one side.
pub data Spot { side: Side, x: Int, y: Int }

pub data Cut { shape: Shape, rows: Size }

// One side's yoke and body, which are joined across the chest.
type Torso { width: Width, yoke_rows: Size, hem: Ribbing }
  where 0 < yoke_rows < sweater_height - collar_rows

pub type Pattern {
  front: Torso,
  back: Torso,
  left_sleeve: Shape,
  right_sleeve: Shape,
  collar_width: Width,
}

// It's hand-knit, so no two pieces have the same shape.
pub fn Pattern.new(edit rng: Rng) -> Pattern {
  widths = rng.sample([28, 29, 30, 31, 32], 2)
  tapers = rng.sample([2, 3, 4], 2)
  front = random_torso(edit rng, widths[0])
  back = random_torso(edit rng, widths[1])
  left_sleeve = random_sleeve(edit rng, tapers[0])
  right_sleeve = random_sleeve(edit rng, tapers[1])
  collar_width = random_collar_width(edit rng, [left_sleeve, right_sleeve])
  Pattern { front, back, left_sleeve, right_sleeve, collar_width }
}

fn random_torso(edit rng: Rng, width: Width) -> Torso {
  Torso { width, yoke_rows: rng.between(15, 18), hem: rng.between(2, 4) }
}

// A sleeve that widens slowly has a wider cuff, so that the two match roughly at the shoulder.
fn random_sleeve(edit rng: Rng, taper: Taper) -> Shape {
  Shape { width: 6 + 4 * taper + 2 * rng.below(2), ribbing: rng.between(2, 4), taper }
}

// All ribbing has the same stripes, so a cuff of the collar's size would be taken for it. No cuff
// is as wide as the widest collar.
fn random_collar_width(edit rng: Rng, sleeves: [Shape]) -> Width {
  widest = 26
  width = 2 * rng.between(11, widest / 2)
  is_like_a_cuff = sleeves.any(sleeve => sleeve.width == width and sleeve.ribbing >= collar_rows)
  if is_like_a_cuff { widest } else { width }
}

pub fn Pattern.cut(self, part: Part) -> Cut {
  // Any folding at all would show a piece that had no rows.
  claim result.rows > 0

  match part {
    :front_yoke => @front.yoke()
    :front_body => @front.body()
    :back_yoke => @back.yoke()
    :back_body => @back.body()
    :left_sleeve => Cut { shape: @left_sleeve, rows: sleeve_rows }
    :right_sleeve => Cut { shape: @right_sleeve, rows: sleeve_rows }
    :collar => Cut {
      shape: Shape { width: @collar_width, ribbing: collar_rows },
      rows: collar_rows,
    }
  }
}

fn Torso.yoke(self) -> Cut { Cut { shape: Shape { width: @width }, rows: @yoke_rows } }

fn Torso.body(self) -> Cut {
  rows = sweater_height - collar_rows - @yoke_rows
  Cut { shape: Shape { width: @width, ribbing: @hem }, rows }
}

fn centered(width: Int) -> Int { (sweater_width - width) / 2 }

// Where a stitch of a piece belongs. A sleeve or the collar is a tube, with half on each side.
pub fn Pattern.spot(self, part: Part, row: Size, column: Size) -> Spot {
  cut = @cut(part)
  width = cut.shape.stitches_in(row)
  x = centered(width) + column
  half = width / 2
  tube_side: Side = if column < half { :front } else { :back }
  match part {
    :front_yoke => Spot { side: :front, x, y: collar_rows + cut.rows - 1 - row }
    :back_yoke => Spot { side: :back, x, y: collar_rows + cut.rows - 1 - row }
    :front_body => Spot { side: :front, x, y: sweater_height - 1 - row }
    :back_body => Spot { side: :back, x, y: sweater_height - 1 - row }
    :collar => Spot { side: tube_side, x: centered(half) + column % half, y: collar_rows - 1 - row }
    :left_sleeve | :right_sleeve => {
      // The wearer's left is on the left only from behind.
      points_left = (part is :left_sleeve) == (tube_side is :back)

      // It steps down only where it narrows, since a step elsewhere leaves its underside ragged.
      widest = cut.shape.stitches_in(cut.rows - 1)
      droop = sleeve_droop * (widest - width) / (widest - cut.shape.width)
      depth = droop + if column < half { half - 1 - column } else { column - half }
      @sleeve_spot(tube_side, points_left, cut.rows - 1 - row, depth)
    }
  }
}

// `reach` counts out from the shoulder, and `depth` down from it.
fn Pattern.sleeve_spot(self, side: Side, points_left: Bool, reach: Int, depth: Int) -> Spot {
  chest = if side is :front { @front.width } else { @back.width }
  x = if points_left { centered(chest) - 1 - reach } else { centered(chest) + chest + reach }
  Spot { side, x, y: collar_rows + depth }
}
