// A proof that the game can always be won, by a player who knows the answers. The program doesn't
// call it. It makes only the moves that have a key.
import ./fold { Setting }
import ./game { Game }

// It works from any position, so no move or pin can leave the player stuck.
pub fn win(edit game: Game) {
  claim game.sweater.puzzle.is_solved()
  claim never panics
  claim terminates

  loop {
    decreases game.sweater.puzzle.pieces.count(piece => not piece.is_pinned)

    next = game.sweater.puzzle.pieces.first_where(piece => not piece.is_pinned) else return
    turn_dials(edit game, next.knitted_as)
    _ = game.pin()
  }
}

pub fn turn_dials(edit game: Game, target: Setting) {
  proved require target.start <= game.length()

  claim game.folding.setting == target and game.sweater == (old game).sweater

  game.apply(:to_first)
  game.apply(:straighten)
  for _ in 0..target.start { game.apply(:slide(1)) }
  for _ in game.folding.setting.shape.width..target.shape.width { game.apply(:widen(1)) }
  for _ in target.shape.width..game.folding.setting.shape.width { game.apply(:widen(-1)) }
  for _ in 0..target.shape.ribbing { game.apply(:rib(1)) }
  for _ in 0..target.shape.taper { game.apply(:taper(1)) }
}
