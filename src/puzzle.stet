// A strand, the pieces that are hidden in it, and which of them have been pinned.
import ./dye { Dye }
import ./fold { Setting, Shape, yarn_for }
import ./knitting { Picture, has_shape, shows }
import ./pattern { Part }

pub data Piece {
  part: Part,
  picture: Picture,
  knitted_as: Setting,
  end: Size,  // just past its last unit on the strand
  is_pinned: Bool = false,
}

pub type Puzzle { pub readonly strand: List<Dye> = [], pub readonly pieces: List<Piece> = [] }
  // Every piece has a setting that restores it exactly.
  claim every piece in @pieces { shows(@strand, piece.knitted_as, piece.picture) }
  claim every piece in @pieces { piece.end <= @strand.size }
  claim every piece in @pieces {
    piece.end == piece.knitted_as.start + yarn_for(piece.knitted_as.shape, piece.picture.size)
  }

// The strand and the pieces are as they were, except that more of them may be pinned.
pub spec fn keeps_progress(before: Puzzle, after: Puzzle) -> Bool {
  after.strand == before.strand
    and after.pieces.size == before.pieces.size
    and every index, piece in before.pieces {
      after.pieces[index] == piece or after.pieces[index] == Piece { ..piece, is_pinned: true }
    }
}

pub fn Puzzle.new() -> Puzzle { Puzzle {} }

// Adds yarn that belongs to no piece.
pub fn Puzzle.add_scrap(edit self, scrap: [Dye]) { @strand.extend(scrap) }

pub fn Puzzle.add_piece(edit self, part: Part, shape: Shape, take picture: Picture) {
  proved require has_shape(picture, shape)

  spec setting = Setting { start: old @strand.size, shape }
  claim @pieces
    == old @pieces + [Piece { part, picture: old picture, knitted_as: setting, end: @strand.size }]

  knitted_as = Setting { start: @strand.size, shape }
  knitting.unravel(edit @strand, shape, picture)
  @pieces.push(Piece { part, picture, knitted_as, end: @strand.size })
}

// The numbers are positions in `pieces`.
pub type PinResult = pinned(Size) | already_pinned(Size) | no_match

// Pins the piece that this folding shows. Only the picture counts, and not how it was knitted.
pub fn Puzzle.pin(edit self, setting: Setting) -> PinResult {
  claim (result is :pinned(_)) == any piece in old @pieces {
    not piece.is_pinned and shows(@strand, setting, piece.picture)
  }

  claim if result is :pinned(found) {
    found < @pieces.size
      and shows(@strand, setting, @pieces[found].picture)
      and not (old @pieces)[found].is_pinned
  }

  claim if result is :pinned(found) { shows_none_taller(old self, setting, @pieces[found]) }

  // A refusal gives the true reason.
  claim (result is :no_match)
    == every piece in old @pieces { not shows(@strand, setting, piece.picture) }
  claim if result is :already_pinned(found) {
    found < @pieces.size
      and shows(@strand, setting, @pieces[found].picture)
      and (old @pieces)[found].is_pinned
  }

  // Nothing changes but that one pin, so no progress is ever lost.
  claim @strand == old @strand and @pieces.size == old @pieces.size
  claim every index, before in old @pieces {
    @pieces[index] == Piece { ..before, is_pinned: before.is_pinned or result == :pinned(index) }
  }

  found = @tallest_shown(setting, is_pinned: false) else {
    repeated = @tallest_shown(setting, is_pinned: true) else return :no_match
    return :already_pinned(repeated)
  }

  @pieces[found].is_pinned = true
  :pinned(found)
}

// The folding shows no unpinned piece that's taller than this one.
pub spec fn shows_none_taller(puzzle: Puzzle, setting: Setting, chosen: Piece) -> Bool {
  every piece in puzzle.pieces {
    if not piece.is_pinned and shows(puzzle.strand, setting, piece.picture) {
      piece.picture.size <= chosen.picture.size
    }
  }
}

// If one piece looks like the bottom of another, a player who has both in focus means the taller.
fn Puzzle.tallest_shown(self, setting: Setting, is_pinned: Bool) -> Size? {
  var tallest: Size? = none
  for index, piece in @pieces {
    if piece.is_pinned != is_pinned { continue }
    if tallest is some(best) and @pieces[best].picture.size >= piece.picture.size { continue }
    if knitting.restores(@strand, setting, piece.picture) { tallest = index }
  }

  tallest
}

// Puts back pins that were made in another sitting.
pub fn Puzzle.restore_pins(edit self, parts: [Part]) {
  claim @strand == old @strand and @pieces.size == old @pieces.size
  claim every index, before in old @pieces {
    @pieces[index] == Piece { ..before, is_pinned: before.is_pinned or parts.has(before.part) }
  }

  for edit piece in @pieces {
    if parts.has(piece.part) { piece.is_pinned = true }
  }
}

pub fn Puzzle.has_pinned(self, part: Part) -> Bool {
  @pieces.any(piece => piece.part == part and piece.is_pinned)
}

pub fn Puzzle.pinned_count(self) -> Int { @pieces.count(piece => piece.is_pinned) }

pub fn Puzzle.is_solved(self) -> Bool {
  claim result == (@pinned_count() == @pieces.size)

  @pieces.all(piece => piece.is_pinned)
}
