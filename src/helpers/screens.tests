// Draws the whole interface, and reads it back as the colors that a player would see.
import extra/term_ui as ui
import extra/tui { Color, Frame }
import ../app { App }
import ../grid { Grid }
import ../view

pub fn draw(take app: App, size: (Int, Int) = (80, 24)) -> Frame {
  var session = ui.Session.new(size)
  session.render((edit provider) => with ui.View = edit provider { view.show(edit app) })
}

// Each cell is two dots, one above the other. Letters and lines count as their background.
pub fn dots(frame: Frame) -> Grid<Color> {
  var colors = grid.filled(frame.columns, 2 * frame.rows, Color.usual)
  for line, runs in frame.runs() {
    var x = 0
    for run in runs {
      (ink, paper) = (run.style.color, run.style.background)
      for glyph in run.text.chars {
        colors.put(x, 2 * line, if glyph is '▀' | '█' { ink } else { paper })
        colors.put(x, 2 * line + 1, if glyph is '▄' | '█' { ink } else { paper })
        x += 1
      }
    }
  }

  colors
}

// The number of the color that fills a square of dots.
pub fn square(colors: Grid<Color>, left: Int, top: Int, side: Int) -> u8 {
  :numbered(code) = colors.at(left, top) else panic("the dot at {left}, {top} has no color")
  for y in top..top + side {
    for x in left..left + side { expect colors.at(x, y) == :numbered(code) }
  }

  code
}

// The basket's entries that are in view, with single spaces.
pub fn listed(frame: Frame) -> List<Text> {
  screen = frame.text()
  entries = screen.lines().filter(line => line.starts_with("seed "))
  entries.map(line => line.first_bytes(30).words().list().join(" "))
}
