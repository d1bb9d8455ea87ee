// Square pixels on a terminal, two to a cell.
import extra/tui { Frame, Style }
import ./dye { Dye }
import ./grid { Grid }

// Each pixel is one of the terminal's 256 colors.
pub type Pixels = Grid<u8>

// The table that the wool lies on. It's lighter than a sheep's face, so that one shows against it.
pub const backdrop: u8 = 236

claim every dye: Dye { dye.code != backdrop }

pub fn draw(edit frame: Frame, pixels: Pixels, left: Int, top: Int, zoom: Int = 1) {
  require zoom >= 1, pixels.height * zoom % 2 == 0

  for line in 0..pixels.height * zoom / 2 {
    for x in 0..pixels.width {
      upper = pixels.at(x, 2 * line / zoom)
      lower = pixels.at(x, (2 * line + 1) / zoom)
      style = Style { color: :numbered(lower), background: :numbered(upper) }
      frame.put(left + x * zoom, top + line, "▄".repeat(zoom), style)
    }
  }
}

pub fn clear(edit frame: Frame) {
  blank = " ".repeat(frame.columns)
  for line in 0..frame.rows {
    frame.put(0, line, blank, Style { background: :numbered(backdrop) })
  }
}
