// The player's folding of the strand, and the moves that change it. There's no screen here.
import ./dye { Dye }
import ./fold { Row, Setting, Shape, max_ribbing, max_taper, max_width, min_width }
import ./knitting { shows }
import ./pattern { Part }
import ./puzzle { Piece, PinResult, keeps_progress, shows_none_taller }
import ./sweater { Sweater }

// How the strand is folded, and which way that faces.
pub data Folding {
  setting: Setting,
  // Starting one row later mirrors the rows. The screen mirrors them back while this is set, so
  // that the picture holds still as it scrolls.
  is_turned: Bool,
}

const first_folding = Folding {
  setting: Setting { start: 0, shape: Shape { width: 24 } },
  is_turned: false,
}

pub type Game { pub readonly sweater: Sweater, pub readonly folding: Folding = first_folding }
  claim @folding.setting.start <= @sweater.puzzle.strand.size
  claim every method { keeps_progress((old @sweater).puzzle, @sweater.puzzle) }

pub fn Game.new(seed: u32) -> Game {
  claim result.progress() == no_progress

  Game { sweater: sweater.unraveled(seed) }
}

// All that the player has done to a sweater. The rest comes from its seed.
pub data Progress { pins: List<Part>, folding: Folding }

pub const no_progress = Progress { pins: [], folding: first_folding }

// A save has the folding's fields beside the pins. format.Flat would write the same text, but that
// can't be proved to read back.
pub data SavedProgress { pins: List<Part>, setting: Setting, is_turned: Bool }

pub Progress is StandIn {
  fn stand_in(self) -> SavedProgress {
    SavedProgress { pins: @pins, setting: @folding.setting, is_turned: @folding.is_turned }
  }

  fn from_stand_in(take saved: SavedProgress) -> Progress? {
    SavedProgress { pins, setting, is_turned } = take saved
    Progress { pins, folding: Folding { setting, is_turned } }
  }
}

pub fn Progress.is_finished(self) -> Bool { Part.all.all(part => @pins.has(part)) }

pub fn Game.progress(self) -> Progress {
  claim every part: Part { result.pins.has(part) == @sweater.puzzle.has_pinned(part) }
  claim result.folding == @folding

  Progress { pins: Part.all.filter(part => @sweater.puzzle.has_pinned(part)), folding: @folding }
}

// Takes up that folding, and adds those pins to any that have been made here.
pub fn Game.restore(edit self, progress: Progress) {
  claim @folding == progress.folding

  @refold(progress.folding)
  @sweater.puzzle.restore_pins(progress.pins)
}

pub fn Game.refold(edit self, folding: Folding) {
  require folding.setting.start <= @length()

  @folding = folding
}

pub type Move =
  | slide(units: i8)
  | scroll(rows: i8)
  | to_first
  | to_last
  | widen(stitches: i8)
  | rib(rows: i8)
  | taper(rows: i8)
  | straighten

// Each dial stops at its ends.
pub fn Game.apply(edit self, move: Move) {
  // Folding never changes the strand, or what has been pinned.
  claim @sweater == old @sweater
  claim never panics

  // A move along the strand keeps the shape, and a change of shape keeps the place.
  spec before = old @folding.setting
  claim match move {
    :slide(_) | :scroll(_) | :to_first | :to_last => @folding.setting.shape == before.shape
    :widen(_) | :rib(_) | :taper(_) | :straighten => @folding.setting.start == before.start
  }

  Setting { start, shape } = @folding.setting
  Shape { width, ribbing, taper } = shape
  match move {
    :slide(units) => @folding.setting.start = (start + units).clamp(0, @length())
    :scroll(rows) => @scroll(rows)
    :to_first => @folding.setting.start = 0
    :to_last => @folding.setting.start = max(@length() - width, 0)
    :widen(step) => @folding.setting.shape.width = (width + step).clamp(min_width, max_width)
    :rib(step) => @folding.setting.shape.ribbing = (ribbing + step).clamp(0, max_ribbing)
    :taper(step) => @folding.setting.shape.taper = (taper + step).clamp(0, max_taper)
    :straighten => @folding.setting.shape = Shape { width }
  }
}

pub fn Game.length(self) -> Size { @sweater.puzzle.strand.size }

// Moves by whole rows even at the strand's ends, so that a picture in focus stays in focus.
fn Game.scroll(edit self, rows: Int) {
  Setting { start, shape } = @folding.setting
  row_units = shape.units_in(0)
  units = row_units * rows.clamp(-(start / row_units), (@length() - start) / row_units)
  @folding.setting.start += units
  if units / shape.width % 2 != 0 { @folding.is_turned = not @folding.is_turned }
}

// After a pin, the folding moves on past that piece, ready to look for the next.
pub fn Game.pin(edit self) -> PinResult {
  spec before = (old @sweater).puzzle
  spec setting = old @folding.setting
  claim (result is :pinned(_)) == any piece in before.pieces {
    not piece.is_pinned and shows(before.strand, setting, piece.picture)
  }

  claim (result is :no_match)
    == every piece in before.pieces { not shows(before.strand, setting, piece.picture) }

  // The piece that it names is one that the folding shows.
  claim if result is :pinned(found) | :already_pinned(found) {
    found < before.pieces.size
      and shows(before.strand, setting, before.pieces[found].picture)
      and before.pieces[found].is_pinned == (result is :already_pinned(_))
  }

  claim if result is :pinned(found) { shows_none_taller(before, setting, before.pieces[found]) }

  claim if result is :pinned(found) {
    @folding.setting.start == before.pieces[found].end
      and @folding.setting.shape == Shape { width: setting.shape.width }
  }

  claim if result is not :pinned(_) { self == old self }
  claim @folding.is_turned == old @folding.is_turned

  // Only that piece becomes pinned, and nothing else about the sweater changes.
  claim @sweater.pattern == old @sweater.pattern
  claim @sweater.puzzle.strand == before.strand
    and @sweater.puzzle.pieces.size == before.pieces.size
  claim every index, piece in before.pieces {
    @sweater.puzzle.pieces[index]
      == Piece { ..piece, is_pinned: piece.is_pinned or result == :pinned(index) }
  }

  outcome = @sweater.puzzle.pin(@folding.setting)
  if outcome is :pinned(index) {
    start = @sweater.puzzle.pieces[index].end
    @folding.setting = Setting { start, shape: Shape { width: @folding.setting.shape.width } }
  }

  outcome
}

pub fn Game.rows(self, count: Size) -> List<Row> {
  // They're the strand as it's folded at the player's setting, with every unit in its order.
  spec strand = @sweater.puzzle.strand
  spec setting = @folding.setting
  claim result.size == count
  claim every index in 0..count { fold.is_row(result[index], strand, setting, index) }
  claim result.flat_map(row => row.yarn)
    == fold.stretch(strand, setting.start, setting.start + fold.yarn_for(setting.shape, count))

  fold.fold(@sweater.puzzle.strand, @folding.setting, count)
}

// Up to `count` plain rows that end at the start, bottom first. Without them, a player couldn't see
// that a piece's first rows had been left out.
pub fn Game.rows_before(self, count: Size) -> List<Row> {
  claim result.size == min(count, @folding.setting.start / @folding.setting.shape.width)
  claim every index, row in result {
    is_row_before(row, @sweater.puzzle.strand, @folding.setting, result.size - index)
  }

  (start, width) = (@folding.setting.start, @folding.setting.shape.width)
  available = min(count, start / width)
  earlier = Setting { start: start - available * width, shape: Shape { width } }
  var rows = fold.fold(@sweater.puzzle.strand, earlier, available)

  // The last of them has to lead into row 0, which runs rightward.
  for index, edit row in rows { row.runs_leftward = (available - index) % 2 == 1 }
  rows
}

// `depth` is 1 for the row that ends at the start, 2 for the one under it, and so on.
spec fn is_row_before(row: Row, strand: [Dye], setting: Setting, depth: Int) -> Bool {
  width = setting.shape.width
  from = setting.start - depth * width
  row.yarn == fold.stretch(strand, from, from + width)
    and row.width == width
    and not row.is_ribbed
    and row.runs_leftward == (depth % 2 == 1)
}
