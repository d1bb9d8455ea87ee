// A rectangle of cells, counted from the top left.

pub type Grid<T> { pub readonly width: Size, pub readonly height: Size, cells: List<T> }
  claim @cells.size == @width * @height

pub fn filled<T: Copy>(width: Size, height: Size, value: T) -> Grid<T> {
  claim every x in 0..width {
    every y in 0..height { identical(result.at(x, y), value) }
  }

  Grid { width, height, cells: List.filled(width * height, value) }
}

pub fn Grid.has(self, x: Int, y: Int) -> Bool { 0 <= x < @width and 0 <= y < @height }

pub fn Grid.at(self, x: Int, y: Int) -> read T {
  require @has(x, y)

  @cells[y * @width + x]
}

pub fn Grid.put(edit self, x: Int, y: Int, take value: T) {
  require @has(x, y)

  claim every column in 0..@width {
    every row in 0..@height {
      identical(
        @at(column, row),
        if column == x and row == y { old value } else { (old self).at(column, row) },
      )
    }
  }

  @cells[y * @width + x] = value
}

pub fn Grid.mirror(edit self) {
  for y in 0..@height { @cells[y * @width..(y + 1) * @width].reverse() }
}
