// Square pixels on a terminal, two to a cell.
import colors { ColorSupport }
import extra/tui { Frame, Style }
import ./dye { Dye }
import ./grid { Grid }
import ./shade { Shade, look_different }

pub type Pixels = Grid<Shade>

// The table that the wool lies on. It's lighter than a sheep's face, so that one shows against it.
pub const backdrop = Shade { code: 236, basic: 4 }

claim every dye: Dye { look_different(dye.shade(), backdrop) }

pub fn draw(
  edit frame: Frame,
  palette: ColorSupport,
  pixels: Pixels,
  left: Int,
  top: Int,
  zoom: Int = 1,
) {
  require zoom >= 1, pixels.height * zoom % 2 == 0

  for line in 0..pixels.height * zoom / 2 {
    for x in 0..pixels.width {
      upper = pixels.at(x, 2 * line / zoom)
      lower = pixels.at(x, (2 * line + 1) / zoom)
      style = Style { color: lower.on(palette), background: upper.on(palette) }
      frame.put(left + x * zoom, top + line, "▄".repeat(zoom), style)
    }
  }
}

pub fn clear(edit frame: Frame, palette: ColorSupport) {
  blank = " ".repeat(frame.columns)
  for line in 0..frame.rows {
    frame.put(0, line, blank, Style { background: backdrop.on(palette) })
  }
}
