// The state of the interface around a game.
import colors { ColorSupport }
import ./game { Game }
import ./near_miss { Direction }
import ./pattern { Part, Side }

pub type Screen = strand | sweater
pub type Dialog = help | confirm_quit

pub data App {
  seed: u32,
  game: Game,
  palette: ColorSupport = :ansi256,
  screen: Screen = :strand,
  side: Side = :front,  // the side of the sweater that faces up
  notice: Text = "",
  dialog: Dialog? = none,
}

pub fn App.new(seed: u32) -> App { App { seed, game: Game.new(seed) } }

pub fn App.apply(edit self, move: game.Move) {
  @notice.clear()
  @game.apply(move)
}

pub fn App.go_to(edit self, screen: Screen) {
  @notice.clear()
  @screen = screen
}

pub fn App.has_unfinished_work(self) -> Bool {
  puzzle = @game.sweater.puzzle
  puzzle.pinned_count() > 0 and not puzzle.is_solved()
}

pub fn App.turn_over(edit self) {
  @side = if @side is :front { :back } else { :front }
}

pub fn App.pin(edit self) {
  // Unless it pins a piece, it costs the player nothing, not even their place.
  claim if @game.sweater == old @game.sweater { @game == old @game }

  match @game.pin() {
    :pinned(index) => @show_off(@part(index))
    :already_pinned(index) => @notice = "You've already pinned the {@part(index).title}."
    :no_match => @notice = refusal(@game)
  }
}

// Why a folding that shows no piece can't be pinned.
fn refusal(current: Game) -> Text {
  puzzle = current.sweater.puzzle
  miss = near_miss.find(puzzle, current.setting)
    else return "No piece looks like that. Is it sharp, with its bottom edge on the first row?"

  // Ribbing is at the bottom, so a piece that has any loses some with its lowest row.
  lacks_ribbing =
    miss.direction is :lower and puzzle.pieces[miss.piece].knitted_as.shape.ribbing > 0
  nearly(miss.rows, miss.direction, lacks_ribbing)
}

fn nearly(rows: Size, direction: Direction, lacks_ribbing: Bool) -> Text {
  ending = if lacks_ribbing { ", with ribbing." } else { "." }
  "Nearly! It begins {rows.with_noun("row", "rows")} {direction.name}{ending}"
}

fn App.part(self, piece: Size) -> Part { @game.sweater.puzzle.pieces[piece].part }

// Shows a piece that has just been pinned, in its place on the sweater.
fn App.show_off(edit self, part: Part) {
  @screen = :sweater
  @side = @game.sweater.pattern.spot(part, 0, 0).side
  @notice = "That's the {part.title}!"
  if @game.sweater.puzzle.is_solved() { @notice += " The sweater is whole, and the flock is home." }
}
