import ./app { App }
import ./dye { Dye }
import ./fold { Shape }
import ./helpers/screens
import ./winning

test "at its own setting, a piece is drawn whole, centered and the right way up" {
  puzzle = Game.new(1).sweater.puzzle
  piece = puzzle.pieces[each(0..7)]
  is_turned = each(false, true)
  rows = fold.fold(puzzle.strand, piece.knitted_as, rows_above_start)
  drawn = row_pixels(rows, rows_above_start, is_turned)
  for row, stitches in piece.picture {
    for column, dye in stitches {
      x = (max_width - stitches.size) / 2
        + if is_turned { stitches.size - 1 - column } else { column }
      expect drawn.at(x, rows_above_start - 1 - row) == dye.shade()
    }
  }
}

// A row of the model below: the color at each column of the folding, which may be off its edge.
type ModelRow = Map<Int, Dye>

// Lays the strand down a stitch at a time. It's a model, so it mustn't call fold or meter.
fn model_rows(strand: [Dye], setting: Setting, count: Int) -> List<ModelRow> {
  Shape { width, ribbing, taper } = setting.shape
  var rows = List<ModelRow>(), unit = Int(setting.start), left = (36 - width) / 2
  var right = left + width - 1
  for index in 0..count {
    if taper > 0 and index > ribbing and (index - ribbing) % taper == 0 {
      left -= 1
      right += 1
    }

    var row = Map<Int, Dye>()
    for along in 0..=right - left {
      x = if index % 2 == 0 { left + along } else { right - along }
      if strand.get(unit) is some(dye) { row[x] = dye }
      unit += if index < ribbing { 2 } else { 1 }
    }

    rows.push(row)
  }

  rows
}

fn model_percent(rows: [ModelRow]) -> Int? {
  var same = 0, pairs = 0
  for index in 1..rows.size {
    for x, dye in rows[index] {
      under = rows[index - 1].get(x) else continue
      pairs += 1
      if dye == under { same += 1 }
    }
  }

  if pairs == 0 { none } else { 100 * same / pairs }
}

// The color that a column shows, from whichever side the folding faces.
fn model_color(game: Game, row: ModelRow, x: Int) -> u8 {
  last = 35 - game.folding.setting.shape.width % 2
  row.get(if game.folding.is_turned { last - x } else { x })?.code else backdrop.code
}

// Where a screen of this size has the folding. `start_line` is the line that says "first row".
table Layout           | size: (Int, Int) | zoom: Int | start_line: Int | rows: Int {
  smallest             | (80, 24)         | 1         | 19              | 30
  too_narrow_to_double | (118, 35)        | 1         | 30              | 52
  too_short_to_double  | (119, 34)        | 1         | 29              | 50
  doubled              | (119, 35)        | 2         | 28              | 24
  tripled              | (170, 51)        | 3         | 42              | 24
}

// Compares the stitches, the lamps and the meter on the screen with the model's.
fn check_folding(app: App, layout: Layout) {
  (game, zoom) = (app.game, layout.zoom)
  frame = screens.draw(app, layout.size)
  (dots, lines) = (screens.dots(frame), frame.text().lines().map(line => Text(line)))
  expect lines[layout.start_line].starts_with("╌╌ first row ▲ ╌")

  rows = model_rows(game.sweater.puzzle.strand, game.folding.setting, layout.rows)
  for index, row in rows {
    top = 2 * layout.start_line - (index + 1) * zoom
    percent = model_percent(rows[max(index - 1, 0)..=index])
    lamp = (percent.map(lamp_color) else backdrop).code
    expect List.filled_by(39, x => screens.square(dots, x * zoom, top, zoom))
      == List.filled_by(36, x => model_color(game, row, x)) + [backdrop.code, lamp, lamp]
  }

  if model_percent(rows[..14]) is some(percent) {
    expect lines[8].contains("Hint     {percent}%")
    expect lines[8].count("█") == 25 * percent / 100
  } else {
    expect lines[8].contains("Hint     no rows to compare")
  }
}

fn folded_at(seed: u32, setting: Setting, is_turned: Bool = false) -> App {
  var app = App.new(seed)
  if is_turned { app.apply(:scroll(1)) }
  winning.turn_dials(edit app.game, Setting {
    ..setting,
    start: setting.start % (app.game.length() + 1),
  })

  expect app.game.folding.is_turned == is_turned
  app
}

test "the stitches, the lamps and the meter are the model's" (
  seed: u32,
  setting: Setting,
  is_turned: Bool,
  layout: Layout,
) {
  check_folding(folded_at(seed, setting, is_turned), layout)
}

test "the screen matches the model when a piece is in focus" {
  piece = Game.new(1).sweater.puzzle.pieces[each(0..7)]
  check_folding(folded_at(1, piece.knitted_as, each(false, true)), each(Layout.all))
}

test "the screen matches the model where the strand runs out, or a row is too wide to fit" {
  start = Game.new(1).length() - each(0, 1, 35, 36, 100, 2000)
  shape = each(
    Shape { width: 4 },
    Shape { width: 35, taper: 1 },
    Shape { width: 36, ribbing: 1, taper: 1 },
  )
  check_folding(folded_at(1, Setting { start, shape }, each(false, true)), :smallest)
}

test lamp_color {
  0   => Shade { code: 238, basic: 8 }
  39  => Shade { code: 238, basic: 8 }
  40  => Shade { code: 58, basic: 1 }
  49  => Shade { code: 58, basic: 1 }
  50  => Shade { code: 136, basic: 3 }
  59  => Shade { code: 136, basic: 3 }
  60  => Shade { code: 178, basic: 11 }
  69  => Shade { code: 178, basic: 11 }
  70  => Shade { code: 226, basic: 15 }
  99  => Shade { code: 226, basic: 15 }
  100 => Shade { code: 46, basic: 10 }
}

test "a row that agrees by 100% is green wherever it is, even under the first row" {
  strand = Game.new(1).sweater.puzzle.strand
  shape = Shape { width: 4 }
  start = List
      .filled_by(strand.size, unit => unit)
      .first_where(
        unit => model_percent(model_rows(strand, Setting { start: unit, shape }, 2)) == 100
      )
    else panic("no two rows agree")

  // Scrolling by four rows takes the second row to the third under the line.
  (rows_scrolled, y) = each((0, 36), (4, 42))
  app = folded_at(1, Setting { start: start + rows_scrolled * shape.width, shape })
  expect screens.dots(screens.draw(app)).at(37, y) == :numbered(46)
}

test "up to four plain rows under the first lead into it" {
  width = each(23, 24)
  start = each(0, width - 1, width, 2 * width + 1, 3 * width, 4 * width, 1000)
  shape = Shape { width, ribbing: 2, taper: 1 }
  app = folded_at(1, Setting { start, shape }, each(false, true))
  layout = each(Layout.smallest, Layout.tripled)
  (dots, zoom) = (screens.dots(screens.draw(app, layout.size)), layout.zoom)

  // Followed backward from the start, the strand begins at the left and turns at each edge.
  var unit = start
  for depth in 0..4 {
    var row = Map<Int, Dye>()
    if unit >= width {
      for along in 0..width {
        unit -= 1
        x = if depth % 2 == 0 { along } else { width - 1 - along }
        row[(36 - width) / 2 + x] = app.game.sweater.puzzle.strand[unit]
      }
    }

    top = 2 * (layout.start_line + 1) + depth * zoom
    expect List.filled_by(36, x => screens.square(dots, x * zoom, top, zoom))
      == List.filled_by(36, x => model_color(app.game, row, x))
  }
}

test "the straight strand runs from left to right, with its marker under the start" {
  strand = Game.new(1).sweater.puzzle.strand
  start = each(0, 5, 1000, strand.size - 5, strand.size)
  frame =
    screens.draw(folded_at(1, Setting { start, shape: Shape { width: 24 } }, each(false, true)))
  expect frame.text().lines()[3] == " ".repeat(18) + "▲"

  dots = screens.dots(frame)
  for x in 0..80 {
    if strand.get(start - 18 + x) is some(dye) {
      expect dots.at(x, 5) == :numbered(dye.code)
    } else {
      expect dots.at(x, 5) == :usual
    }
  }
}

fn map_line(app: App) -> Text { screens.draw(app).text().lines()[1] }

test "the map shows the player's place, and gives away no piece" {
  var app = App.new(1)
  (start, column) = each((0, 0), (app.game.length() / 2, 39), (app.game.length(), 79))
  winning.turn_dials(edit app.game, Setting { start, shape: Shape { width: 24 } })
  expect map_line(app) == "─".repeat(column) + "◆" + "─".repeat(79 - column)
}

test "the map marks the stretches that are pinned, and no others" (
  seed: u32,
  is_chosen: [Bool; 7],
) {
  var app = App.new(seed), expected = List.filled(80, "─")
  for index, piece in copy app.game.sweater.puzzle.pieces {
    if not is_chosen[index] { continue }
    winning.turn_dials(edit app.game, piece.knitted_as)
    expect app.game.pin() == :pinned(index)
    for unit in piece.knitted_as.start..=piece.end { expected[79 * unit / app.game.length()] = "━" }
  }

  app.apply(:to_first)
  expected[0] = "◆"
  expect map_line(app) == expected.join("")
}
