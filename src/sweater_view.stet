// Draws the sweater, as far as it has been rebuilt.
import colors { ColorSupport }
import extra/term_ui as ui
import extra/tui { Frame }
import ./dye { Dye }
import ./grid { Grid }
import ./pattern { Part, Side, sweater_height, sweater_width }
import ./pixels { Pixels, backdrop }
import ./shade { Shade, look_different }
import ./sweater { Patch, Sweater }

// Pieces that touch have different grays, so that the seams show. In 16 colors, just one is spare.
table missing_color(part: Part) -> Shade {
  :front_yoke or :back_yoke                => Shade { code: 242, basic: 8 }
  :front_body or :back_body                => Shade { code: 240, basic: 8 }
  :left_sleeve or :right_sleeve or :collar => Shade { code: 238, basic: 8 }
}

// A missing piece can't be taken for wool, or for the table.
claim every part: Part {
  look_different(missing_color(part), backdrop)
    and every dye: Dye { look_different(missing_color(part), dye.shade()) }
}

// Shows one side as large as it fits, or at half size where it doesn't.
pub fn show(sweater: Sweater, side: Side, palette: ColorSupport) {
  ui.canvas((edit frame) => draw(edit frame, palette, sweater.lay_out(side)))
}

fn draw(edit frame: Frame, palette: ColorSupport, patches: Grid<Patch>) {
  times_fitting = min(frame.columns / sweater_width, 2 * frame.rows / sweater_height)
  picture = colored(patches, if times_fitting == 0 { 2 } else { 1 })
  zoom = max(times_fitting, 1)
  left = (frame.columns - picture.width * zoom) / 2
  top = (frame.rows - picture.height * zoom / 2) / 2
  pixels.clear(edit frame, palette)
  pixels.draw(edit frame, palette, picture, left, top, zoom)
}

// Takes one patch in every `step`, both across and down.
fn colored(patches: Grid<Patch>, step: Int) -> Pixels {
  var picture = grid.filled(patches.width / step, patches.height / step, backdrop)
  for y in 0..picture.height {
    for x in 0..picture.width {
      picture.put(x, y, match patches.at(x * step, y * step) {
        :bare => backdrop
        :missing(part) => missing_color(part)
        :stitch(dye) => dye.shade()
      })
    }
  }

  picture
}
