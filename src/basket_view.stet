// The list of saved sweaters, with the selected one's front beside it.
import colors { ColorSupport }
import extra/term_ui as ui
import ./listing { Listing }
import ./pattern { Part }
import ./save { Save }
import ./sweater_view

// Room for the longest seed and its count of pins.
const list_width = 32

pub fn show(edit listing: Listing, palette: ColorSupport) {
  saves = listing.saves.value
  if saves.is_empty() {
    ui.spacer()
    ui.label("Your basket is empty.", align: :center)
    ui.spacer()
    return
  }

  ui.label("The basket", align: :center)
  ui.row(height: :fill, gap: 2, () => {
    listing.selected = ui.list(
      "basket",
      saves.size,
      listing.selected,
      width: :fixed(list_width),
      index => entry(saves[index]),
    )
    sweater_view.show(saves[listing.selected].game().sweater, :front, palette)
  })
}

fn entry(kept: Save) {
  pinned = "{kept.progress.pins.size} of {Part.all.size} pinned"
  ui.row(() => {
    ui.label("seed {kept.seed}", width: :fixed(17))
    ui.label(if kept.progress.is_finished() { "finished" } else { pinned })
  })
}
