// Folding a strand back and forth into rows. As on a knitting chart, row 0 is at the bottom.
import ./dye { Dye }

// These are the ranges of the player's dials. Pieces are knitted from the same types, so none can
// need a setting that's off a dial.
pub const min_width = 4
pub const max_width = 36
pub const max_ribbing = 8
pub const max_taper = 8

pub type Width = Int where min_width <= it <= max_width
pub type Ribbing = Int where 0 <= it <= max_ribbing
pub type Taper = Int where 0 <= it <= max_taper

pub data Shape {
  width: Width,          // stitches in the first row
  ribbing: Ribbing = 0,  // how many rows at the bottom are ribbed
  taper: Taper = 0,      // above them, each edge gains a stitch every this many rows, or never if 0
}

pub data Setting { start: Size, shape: Shape }

pub fn Shape.stitches_in(self, row: Size) -> Int {
  claim result >= @width

  if @taper == 0 or row < @ribbing { @width } else { @width + 2 * ((row - @ribbing) / @taper) }
}

pub fn Shape.units_in(self, row: Size) -> Int {
  if row < @ribbing { 2 * @stitches_in(row) } else { @stitches_in(row) }
}

pub spec fn row_width(shape: Shape, row: Int) -> Int {
  claim result >= shape.width

  shape.width + if shape.taper > 0 { 2 * (max(row - shape.ribbing, 0) / shape.taper) } else { 0 }
}

// The units of yarn that the first `rows` rows take.
pub spec fn yarn_for(shape: Shape, rows: Int) -> Int {
  claim result >= 0
  claim if shape.ribbing == 0 and shape.taper == 0 and rows >= 0 { result == rows * shape.width }

  if rows <= 0 { return 0 }
  width = row_width(shape, rows - 1)
  yarn_for(shape, rows - 1) + if rows <= shape.ribbing { 2 * width } else { width }
}

pub data Row {
  yarn: List<Dye>,  // in the strand's order, and too short for the row if the strand ran out
  width: Int,
  is_ribbed: Bool,
  runs_leftward: Bool,
}

// The part of `from..to` that's on the strand.
pub spec fn stretch(strand: [Dye], from: Int, to: Int) -> [Dye] {
  if 0 <= from <= to { strand[min(from, strand.size)..min(to, strand.size)] } else { [] }
}

pub spec fn is_row(row: Row, strand: [Dye], setting: Setting, index: Int) -> Bool {
  from = setting.start + yarn_for(setting.shape, index)
  to = setting.start + yarn_for(setting.shape, index + 1)
  row.yarn == stretch(strand, from, to)
    and row.width == row_width(setting.shape, index)
    and row.is_ribbed == (index < setting.shape.ribbing)
    and row.runs_leftward == (index % 2 == 1)
}

pub fn fold(strand: [Dye], setting: Setting, row_count: Size) -> List<Row> {
  // Pulled straight again, the rows are exactly the stretch of the strand that was folded.
  claim result.flat_map(row => row.yarn)
    == stretch(strand, setting.start, setting.start + yarn_for(setting.shape, row_count))
  claim result.size == row_count
  claim every index in 0..row_count { is_row(result[index], strand, setting, index) }

  shape = setting.shape
  var rows = List<Row>(), from = min(setting.start, strand.size)
  for index in 0..row_count {
    invariant rows.size == index
    invariant from == min(setting.start + yarn_for(shape, index), strand.size)

    to = min(from + shape.units_in(index), strand.size)
    rows.push(Row {
      yarn: strand[from..to],
      width: shape.stitches_in(index),
      is_ribbed: index < shape.ribbing,
      runs_leftward: index % 2 == 1,
    })

    from = to
  }

  rows
}

// The color of a stitch, counted from the left, or none if there's no yarn there. A ribbed stitch
// shows its first unit, and has the second tucked behind it.
pub fn Row.stitch(self, column: Int) -> Dye? {
  claim result == color_at(self, column)

  if not (0 <= column < @width) { return none }
  along = if @runs_leftward { @width - 1 - column } else { column }
  @yarn.get(if @is_ribbed { 2 * along } else { along })
}

pub spec fn color_at(row: Row, column: Int) -> Dye? {
  stitches_before = if row.runs_leftward { row.width - 1 - column } else { column }
  unit = if row.is_ribbed { 2 * stitches_before } else { stitches_before }
  if 0 <= column < row.width and unit < row.yarn.size { row.yarn[unit] } else { none }
}
