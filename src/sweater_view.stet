// Draws the sweater, as far as it has been rebuilt.
import extra/term_ui as ui
import extra/tui { Frame }
import ./dye { Dye }
import ./grid { Grid }
import ./pattern { Part, Side, sweater_height, sweater_width }
import ./pixels { Pixels, backdrop }
import ./sweater { Patch, Sweater }

// Pieces that touch have different grays, so that the seams show.
table missing_color(part: Part) -> u8 {
  :front_yoke or :back_yoke                => 242
  :front_body or :back_body                => 240
  :left_sleeve or :right_sleeve or :collar => 238
}

// A missing piece can't be taken for wool, or for the table.
claim every part: Part {
  missing_color(part) != backdrop and every dye: Dye { missing_color(part) != dye.code }
}

// Shows one side as large as it fits, or at half size where it doesn't.
pub fn show(sweater: Sweater, side: Side) {
  ui.canvas((edit frame) => draw(edit frame, sweater.lay_out(side)))
}

fn draw(edit frame: Frame, patches: Grid<Patch>) {
  times_fitting = min(frame.columns / sweater_width, 2 * frame.rows / sweater_height)
  picture = colored(patches, if times_fitting == 0 { 2 } else { 1 })
  zoom = max(times_fitting, 1)
  left = (frame.columns - picture.width * zoom) / 2
  top = (frame.rows - picture.height * zoom / 2) / 2
  pixels.clear(edit frame)
  pixels.draw(edit frame, picture, left, top, zoom)
}

// Takes one patch in every `step`, both across and down.
fn colored(patches: Grid<Patch>, step: Int) -> Pixels {
  var picture = grid.filled(patches.width / step, patches.height / step, backdrop)
  for y in 0..picture.height {
    for x in 0..picture.width {
      picture.put(x, y, match patches.at(x * step, y * step) {
        :bare => backdrop
        :missing(part) => missing_color(part)
        :stitch(dye) => dye.code
      })
    }
  }

  picture
}
