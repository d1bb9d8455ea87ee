import ./fold { Setting, Shape }
import ./helpers/swatches { yarn }

fn reading(strand: Str, shape: Shape, row_count: Size) -> Agreement {
  overall(fold.fold(yarn(strand), Setting { start: 0, shape }, row_count))
}

test "a stitch is compared with the one under it, though the rows run opposite ways" {
  expect reading("abcddcba", Shape { width: 4 }, 2).percent() == 100
  expect reading("abcdabcd", Shape { width: 4 }, 2).percent() == 0
}

test "only neighboring rows count, and each pair of them counts" {
  expect reading("aaaabbbbaaaa", Shape { width: 4 }, 3).percent() == 0
  expect reading("aaaaaaaaabbb", Shape { width: 4 }, 3) == Agreement { matching: 5, compared: 8 }
}

test "the hidden units of ribbing don't count" {
  expect reading("aebecededcba", Shape { width: 4, ribbing: 1 }, 2).percent() == 100
}

test "stitches that overhang the row below don't count" {
  expect reading("abcdedcbae", Shape { width: 4, taper: 1 }, 2).percent() == 100
}

test "there's no reading where the strand has run out" {
  expect reading("abcdd", Shape { width: 4 }, 3) == Agreement { matching: 1, compared: 1 }
  expect reading("abcd", Shape { width: 4 }, 3).percent() is none
  expect overall([]).percent() is none
}

test "the percentage is rounded down, so that only a perfect reading is 100" {
  expect Agreement { matching: 2, compared: 3 }.percent() == 66
  expect Agreement { matching: 467, compared: 468 }.percent() == 99
  expect Agreement { matching: 1, compared: 468 }.percent() == 0
}
