// The state of the interface around a game.
import ./game { Game }

pub data App { seed: u32, game: Game, notice: Text = "" }

pub fn App.new(seed: u32) -> App { App { seed, game: Game.new(seed) } }

pub fn App.apply(edit self, move: game.Move) {
  @notice.clear()
  @game.apply(move)
}

pub fn App.pin(edit self) {
  @notice = match @game.pin() {
    :pinned(index) => "That's the {@title(index)}!"
    :already_pinned(index) => "That's the {@title(index)}, which you've already pinned."
    :no_match => "No piece looks like that. Is it sharp, with its bottom edge on the first row?"
  }
}

fn App.title(self, piece: Size) -> Text { @game.sweater.puzzle.pieces[piece].part.title }
