// A rectangle of cells, counted from the top left.

pub type Grid<T> { pub readonly width: Size, pub readonly height: Size, cells: List<T> }

pub fn filled<T: Copy>(width: Size, height: Size, value: T) -> Grid<T> {
  Grid { width, height, cells: List.filled(width * height, value) }
}

pub fn Grid.has(self, x: Int, y: Int) -> Bool { 0 <= x < @width and 0 <= y < @height }

pub fn Grid.at(self, x: Int, y: Int) -> read T {
  require @has(x, y)

  @cells[y * @width + x]
}

// What's drawn over the edge is clipped.
pub fn Grid.put(edit self, x: Int, y: Int, take value: T) {
  if @has(x, y) { @cells[y * @width + x] = value }
}

pub fn Grid.mirror(edit self) {
  for y in 0..@height { @cells[y * @width..(y + 1) * @width].reverse() }
}
