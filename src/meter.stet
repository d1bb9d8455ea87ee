// The hint meter. It's given nothing but folded rows, so it can't know the answer.
import ./fold { Row, color_at }

// Of the stitches that sit on another stitch, how many have its color.
pub data Agreement { matching: Int, compared: Int } where 0 <= matching <= compared

// Rows are centered on each other, so a wider one overhangs at both edges.
spec fn column_under(lower: Row, upper: Row, column: Int) -> Int {
  column - (upper.width - lower.width) / 2
}

pub fn agreement(lower: Row, upper: Row) -> Agreement {
  claim result.compared == stacked(lower, upper)
  claim result.matching == matches(lower, upper)

  overhang = (upper.width - lower.width) / 2
  var matching = 0, compared = 0
  for column in 0..upper.width {
    invariant 0 <= matching <= compared
    invariant compared == range_list(0, column).count(at => is_stacked(lower, upper, at))
    invariant matching == range_list(0, column).count(at => is_match(lower, upper, at))

    above = upper.stitch(column) else continue
    below = lower.stitch(column - overhang) else continue
    compared += 1
    if above == below { matching += 1 }
  }

  Agreement { matching, compared }
}

spec fn stacked(lower: Row, upper: Row) -> Int {
  range_list(0, upper.width).count(at => is_stacked(lower, upper, at))
}

spec fn matches(lower: Row, upper: Row) -> Int {
  range_list(0, upper.width).count(at => is_match(lower, upper, at))
}

spec fn is_stacked(lower: Row, upper: Row, column: Int) -> Bool {
  color_at(upper, column) is not none
    and color_at(lower, column_under(lower, upper, column)) is not none
}

spec fn is_match(lower: Row, upper: Row, column: Int) -> Bool {
  color_at(upper, column) is not none
    and color_at(upper, column) == color_at(lower, column_under(lower, upper, column))
}

// Adds up each row's agreement with the one below it.
pub fn overall(rows: [Row]) -> Agreement {
  claim result.matching == range_list(1, rows.size).sum(at => matches(rows[at - 1], rows[at]))
  claim result.compared == range_list(1, rows.size).sum(at => stacked(rows[at - 1], rows[at]))

  var matching = 0, compared = 0
  for index in 1..rows.size {
    invariant matching == range_list(1, index).sum(at => matches(rows[at - 1], rows[at]))

    pair = agreement(rows[index - 1], rows[index])
    matching += pair.matching
    compared += pair.compared
  }

  Agreement { matching, compared }
}

// It's none if there was nothing to compare.
pub fn Agreement.percent(self) -> Int? {
  claim (result is none) == (@compared == 0)
  claim if result is some(percent) {
    0 <= percent <= 100 and (percent == 100) == (@matching == @compared)
  }

  // It's the share that match, rounded down.
  claim if result is some(percent) {
    percent * @compared <= 100 * @matching < (percent + 1) * @compared
  }

  if @compared == 0 { none } else { 100 * @matching / @compared }
}
