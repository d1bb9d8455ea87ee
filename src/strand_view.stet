// The screen on which the player folds the strand.
import colors { ColorSupport }
import extra/term_ui as ui
import extra/tui { Frame, Style }
import ./fold { Row, Setting, max_width }
import ./game { Game }
import ./grid
import ./meter
import ./pattern { Side }
import ./pixels { Pixels, backdrop }
import ./shade { Shade }
import ./sweater_view

const rows_below_start = 4
pub const metered_rows = 14

// Room for the tallest piece.
const rows_above_start = 24

// The widest folding, a gap, and the two pixels of a row's agreement lamp.
const folding_width = max_width + 3
const panel_width = 39
const gap = 2

const muted = Style { dim: true }

pub fn show(game: Game, side: Side, palette: ColorSupport) {
  ui.canvas(height: :fixed(1), (edit frame) => draw_map(edit frame, game))
  ui.canvas(height: :fixed(2), (edit frame) => draw_strand(edit frame, palette, game))
  ui.with_size((columns, lines) => ui.row(height: :fill, gap: gap, () => {
    zoom_across = (columns - gap - panel_width) / folding_width
    zoom_down = 2 * (lines - 1) / (rows_above_start + rows_below_start)
    zoom = min(zoom_across, zoom_down)
    if zoom < 1 {
      return ui.text("The window is too small. It needs 80 columns and 24 rows.")
    }

    ui.canvas(
      :fixed(folding_width * zoom),
      (edit frame) => draw_folding(edit frame, palette, game, zoom),
    )
    ui.column(width: :fill, gap: 1, () => {
      ui.column(width: :fixed(panel_width), () => {
        dials(game)
        hint_meter(game.rows(metered_rows))
      })

      sweater_view.show(game.sweater, side, palette)
    })
  }))
}

// The whole strand squeezed onto one line, with its pinned stretches and the player's place.
fn draw_map(edit frame: Frame, game: Game) {
  last = frame.columns - 1
  frame.put(0, 0, "─".repeat(frame.columns), muted)
  for piece in game.sweater.puzzle.pieces {
    if not piece.is_pinned { continue }
    from = piece.knitted_as.start * last / game.length()
    to = piece.end * last / game.length()
    frame.put(from, 0, "━".repeat(to - from + 1), Style { color: :green })
  }

  frame.put(game.folding.setting.start * last / game.length(), 0, "◆", Style { color: :yellow })
}

// The strand around the start, pulled straight.
fn draw_strand(edit frame: Frame, palette: ColorSupport, game: Game) {
  marker = max_width / 2
  for column in 0..frame.columns {
    dye = game.sweater.puzzle.strand.get(game.folding.setting.start + column - marker) else continue
    frame.put(column, 0, "▄", Style { color: dye.shade().on(palette) })
  }

  frame.put(marker, 1, "▲", Style { color: :yellow })
}

fn draw_folding(edit frame: Frame, palette: ColorSupport, game: Game, zoom: Int) {
  start_line = max(frame.rows - 1 - rows_below_start * zoom / 2, 0)
  pairs_above = start_line / zoom
  above = row_pixels(game.rows(2 * pairs_above), 2 * pairs_above, game.folding.is_turned)
  below = row_pixels(game.rows_before(rows_below_start), rows_below_start, game.folding.is_turned)
  pixels.draw(edit frame, palette, above, 0, start_line - pairs_above * zoom, zoom)
  frame.put(0, start_line, "╌".repeat(max_width * zoom), Style { color: :yellow })
  frame.put(2, start_line, " first row ▲ ", Style { color: :yellow })
  pixels.draw(edit frame, palette, below, 0, start_line + 1, zoom)
}

// The last row is at the top. Beside each is a lamp for its agreement with the row below.
fn row_pixels(rows: [Row], height: Size, is_turned: Bool) -> Pixels {
  var picture = grid.filled(folding_width, height, backdrop)
  for index, row in rows {
    y = rows.size - 1 - index
    left = (max_width - row.width).floor_div(2)
    for x in 0..max_width {
      dye = row.stitch(if is_turned { row.width - 1 - (x - left) } else { x - left }) else continue
      picture.put(x, y, dye.shade())
    }

    if index > 0 and meter.agreement(rows[index - 1], row).percent() is some(percent) {
      for x in max_width + 1..folding_width { picture.put(x, y, lamp_color(percent)) }
    }
  }

  picture
}

// From gray to bright gold. In 16 colors, it heats from gray through red and yellow to white.
// Only a row whose every stitch agrees is green.
table lamp_color(percent: Int) -> Shade {
  0..=39  => Shade { code: 238, basic: 8 }
  40..=49 => Shade { code: 58, basic: 1 }
  50..=59 => Shade { code: 136, basic: 3 }
  60..=69 => Shade { code: 178, basic: 11 }
  100     => Shade { code: 46, basic: 10 }
  else    => Shade { code: 226, basic: 15 }
}

fn dials(game: Game) {
  Setting { start, shape } = game.folding.setting
  dial("Start", "{start.with_commas()} of {game.length().with_commas()}", "← → ↑ ↓")
  dial("Width", "{shape.width} stitches", "- +")
  dial("Ribbing", if shape.ribbing == 0 { "none" } else { row_count(shape.ribbing) }, "R r")
  dial("Taper", if shape.taper == 0 { "none" } else { "every {row_count(shape.taper)}" }, "T t")
}

fn row_count(rows: Int) -> Text { rows.with_noun("row", "rows") }

fn dial(name: Str, value: Str, keys: Str) {
  ui.row(() => {
    ui.label(name, width: :fixed(9))
    ui.label(value, style: Style { bold: true }, width: :fill)
    ui.label(keys, style: muted)
  })
}

fn hint_meter(rows: [Row]) {
  ui.row(() => {
    ui.label("Hint", width: :fixed(9))
    percent = meter.overall(rows).percent() else return ui.label("no rows to compare", style: muted)
    ui.label("{percent}%", style: Style { bold: true }, width: :fixed(5))
    ui.progress_bar(percent, 100, style: Style { color: :yellow })
  })
}
