// Runs the whole interface with no terminal, and reads it back as a player would see it.
import extra/term_ui as ui
import extra/tui { Color, Frame }
import ../app { App }
import ../grid { Grid }
import ../view

pub data Response { frame: Frame, has_quit: Bool }

pub fn respond(edit app: App, keys: Str, size: (Int, Int) = (80, 24)) -> Response {
  var session = ui.Session.new(size)
  session.send_keys(keys)
  frame = session.render((edit provider) => with ui.View = edit provider { view.show(edit app) })
  Response { frame, has_quit: session.has_quit() }
}

pub fn press(edit app: App, keys: Str) -> Frame { respond(edit app, keys).frame }

pub fn draw(take app: App, size: (Int, Int) = (80, 24)) -> Frame {
  respond(edit app, "", size).frame
}

// These two type the keys at a fresh seed 1.
pub fn frame_after(keys: Str) -> Frame {
  var app = App.new(1)
  press(edit app, keys)
}

pub fn text_after(keys: Str) -> Text { frame_after(keys).text() }

// Each cell is two dots, one above the other. Letters and lines count as their background.
pub fn dots(frame: Frame) -> Grid<Color> {
  var colors = grid.filled(frame.columns, 2 * frame.rows, Color.usual)
  for line, runs in frame.runs() {
    var x = 0
    for run in runs {
      (ink, paper) = (run.style.color, run.style.background)
      for glyph in run.text.chars {
        colors.put(x, 2 * line, if glyph is '▀' | '█' { ink } else { paper })
        colors.put(x, 2 * line + 1, if glyph is '▄' | '█' { ink } else { paper })
        x += 1
      }
    }
  }

  colors
}

// The number of the color that fills a square of dots.
pub fn square(colors: Grid<Color>, left: Int, top: Int, side: Int) -> u8 {
  :numbered(code) = colors.at(left, top) else panic("the dot at {left}, {top} has no color")
  for y in top..top + side {
    for x in left..left + side { expect colors.at(x, y) == :numbered(code) }
  }

  code
}

// The basket's entries that are in view, with single spaces.
pub fn listed(frame: Frame) -> List<Text> {
  screen = frame.text()
  entries = screen.lines().filter(line => line.starts_with("seed "))
  entries.map(line => line.first_bytes(30).words().list().join(" "))
}
