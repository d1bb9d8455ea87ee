// The basket as it's shown.
import ./basket
import ./save { Save }

// The saves are frozen because the app is copied at every key.
pub data Listing { saves: Frozen<List<Save>>, selected: Size = 0, notice: Text = "" }

// Selects the last sweater if the list no longer reaches `selected`.
pub fn Listing.load(selected: Size) -> Listing {
  saves = basket.list() catch _ {
    return Listing { saves: Frozen.of(List<Save>()), notice: "The save folder couldn't be read." }
  }

  Listing { selected: min(selected, max(saves.size - 1, 0)), saves: Frozen.of(saves) }
}
