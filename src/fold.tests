import ./helpers/swatches { letters, yarn }

fn folded(strand: Str, start: Size, shape: Shape, row_count: Size) -> List<Text> {
  fold(yarn(strand), Setting { start, shape }, row_count).map(row => letters(row))
}

test "rows run back and forth from the start" {
  expect folded("abcdefghijklm", 1, Shape { width: 4 }, 3) == ["bcde", "ihgf", "jklm"]
}

test "a ribbed stitch takes two units and shows the first" {
  expect folded("abcdefghijkl", 0, Shape { width: 4, ribbing: 1 }, 2) == ["aceg", "lkji"]
}

test "a taper widens the rows above the ribbing" {
  rows = fold([], Setting { start: 0, shape: Shape { width: 4, ribbing: 3, taper: 2 } }, 8)
  expect rows.map(row => row.width) == [4, 4, 4, 4, 4, 6, 6, 8]
}

test "the strand's end leaves a row part empty" {
  expect folded("abcdef", 0, Shape { width: 4 }, 3) == ["abcd", "..fe", "...."]
  expect folded("abcdef", 9, Shape { width: 4 }, 1) == ["...."]
}

test "a whole strand keeps its units, however it's folded" (strand: List<Dye>, shape: Shape) {
  expect fold(strand, Setting { start: 0, shape }, strand.size).flat_map(row => row.yarn) == strand
}
