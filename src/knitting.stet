// Turning a picture into yarn, and recognizing it when that yarn is folded.
import ./dye { Dye }
import ./fold { Setting, Shape, color_at, row_width, yarn_for }

// Rows of stitches from the bottom up, each from left to right.
pub type Picture = List<List<Dye>>

// Where on the strand a folding gets the color of this stitch.
spec fn unit_at(setting: Setting, row: Int, column: Int) -> Int {
  shape = setting.shape
  along = if row % 2 == 1 { row_width(shape, row) - 1 - column } else { column }
  setting.start + yarn_for(shape, row) + if row < shape.ribbing { 2 * along } else { along }
}

spec fn shows_row(strand: [Dye], setting: Setting, row: Int, stitches: [Dye]) -> Bool {
  stitches.size == row_width(setting.shape, row) and every column in 0..stitches.size {
    strand.get(unit_at(setting, row, column)) == some(stitches[column])
  }
}

pub spec fn shows(strand: [Dye], setting: Setting, picture: [List<Dye>]) -> Bool {
  shows_above(strand, setting, picture, 0)
}

pub spec fn shows_above(
  strand: [Dye],
  setting: Setting,
  picture: [List<Dye>],
  rows_under: Int,
) -> Bool {
  every row in 0..picture.size { shows_row(strand, setting, rows_under + row, picture[row]) }
}

// Whether this folding has the picture, stitch for stitch, on top of `rows_under` other rows.
pub fn restores(
  strand: [Dye],
  setting: Setting,
  picture: [List<Dye>],
  rows_under: Size = 0,
) -> Bool {
  claim result == shows_above(strand, setting, picture, rows_under)

  rows = fold.fold(strand, setting, rows_under + picture.size)
  for index, stitches in picture {
    row = rows[rows_under + index]
    prove every column in 0..row.width {
      color_at(row, column) == strand.get(unit_at(setting, rows_under + index, column))
    }

    if not has_stitches(row, stitches) { return false }
  }

  true
}

fn has_stitches(row: fold.Row, stitches: [Dye]) -> Bool {
  claim result
    == (row.width == stitches.size
      and every column in 0..stitches.size { color_at(row, column) == some(stitches[column]) })

  if row.width != stitches.size { return false }
  for column, dye in stitches {
    if row.stitch(column) != dye { return false }
  }

  true
}

pub spec fn has_shape(picture: [List<Dye>], shape: Shape) -> Bool {
  every row in 0..picture.size { picture[row].size == row_width(shape, row) }
}

// Unravels a knitted picture onto the end of the strand.
pub fn unravel(edit strand: List<Dye>, shape: Shape, picture: Picture) {
  proved require has_shape(picture, shape)

  claim shows(strand, Setting { start: old strand.size, shape }, picture)
  claim strand.size == old strand.size + yarn_for(shape, picture.size)
  claim every at in 0..(old strand).size { strand[at] == (old strand)[at] }

  spec setting = Setting { start: strand.size, shape }
  for row, stitches in picture {
    invariant strand.size == setting.start + yarn_for(shape, row)

    // Each row lands where a folding looks for it, and later yarn only goes after it.
    invariant every done in 0..row { shows_row(strand, setting, done, picture[done]) }

    strand.append(row_yarn(stitches, row < shape.ribbing, row % 2 == 1))
  }
}

// The paint soaked through, so both units of a ribbed stitch have its color.
fn row_yarn(stitches: [Dye], is_ribbed: Bool, runs_leftward: Bool) -> List<Dye> {
  List.filled_by(if is_ribbed { 2 * stitches.size } else { stitches.size }, unit => {
    along = if is_ribbed { unit / 2 } else { unit }
    stitches[if runs_leftward { stitches.size - 1 - along } else { along }]
  })
}
