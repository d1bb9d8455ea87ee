// The state of the interface around a game.
part save_state

import colors { ColorSupport }
import ./basket
import ./game { Game, Progress }
import ./knitting { shows }
import ./listing { Listing }
import ./near_miss { explains }
import ./pattern { Part, Side }
import ./puzzle { keeps_progress }
import ./save { Save }
import ./steps { Steps, is_recorded }

pub type Screen = strand | sweater
pub type Dialog = help | confirm_quit | confirm_resume(seed: u32) | confirm_unravel(seed: u32)

pub data App {
  // These belong to the window, and stay when it takes up another sweater.
  palette: ColorSupport = :ansi256,
  has_save_failed: Bool = false,  // its latest try, at any sweater, which shows as "not saved"

  // The rest belong to the open sweater.
  seed: u32,
  game: Game,
  save_state: SaveState = :no_save,
  steps: Steps = Steps {},
  screen: Screen = :strand,
  side: Side = :front,  // the side of the sweater that faces up
  notice: Text = "",
  listing: Listing? = none,  // covers the screen and its notice while the basket is open
  dialog: Dialog? = none,
}

// It's the same sweater, with every pin that it had.
pub spec fn carries_on(before: App, after: App) -> Bool {
  after.seed == before.seed
    and keeps_progress(before.game.sweater.puzzle, after.game.sweater.puzzle)
}

pub fn App.new(seed: u32) -> App { App { seed, game: Game.new(seed) } }

// Resumes a sweater, or begins it.
pub fn App.open(seed: u32) -> App {
  found = basket.open(seed) catch _ { return App.begun(seed, "That save couldn't be read.") }
  match found {
    :saved(kept) => App.resumed(kept)
    :nothing => App.begun(seed, "")
    :damaged => App.begun(seed, "That save was damaged, and has been set aside.")
  }
}

fn App.begun(seed: u32, notice: Str) -> App { App { ..App.new(seed), notice, dialog: :help } }

fn App.resumed(kept: Save) -> App {
  restored = kept.game()
  App {
    seed: kept.seed,
    save_state: :whole(restored.progress()),
    screen: first_screen(restored),
    game: restored,
    notice: "Welcome back.",
  }
}

fn first_screen(resumed: Game) -> Screen {
  if resumed.sweater.puzzle.is_solved() { :sweater } else { :strand }
}

pub fn App.open_basket(edit self) {
  @save_changes()
  @listing = Listing.load(selected: 0)
}

pub fn App.ask_to_resume(edit self, seed: u32) {
  @save_changes()
  if seed != @seed and @has_unsaved_pin() { @dialog = :confirm_resume(seed) } else { @resume(seed) }
}

pub fn App.resume(edit self, seed: u32) {
  claim if seed == old @seed { carries_on(old self, self) }
  claim @steps.latest is none

  if seed == @seed { @reopen() } else { @take_up(App.open(seed)) }
}

// Brings in what another window has saved, and loses nothing that this one couldn't save.
fn App.reopen(edit self) {
  opened = App.open(@seed)
  folding = if @needs_saving() { @game.folding } else { opened.game.folding }
  @game.restore(Progress { ..opened.game.progress(), folding })
  @take_up(App { ..opened, game: @game, screen: first_screen(@game) })
}

pub fn App.unravel(edit self, seed: u32) {
  claim if seed == old @seed and basket.remove returned _ {
    @steps.latest is none
  } else {
    @steps == old @steps
  }

  selected = @listing?.selected else return
  basket.remove(seed) catch _ {
    @listing = Listing { ..Listing.load(selected), notice: "Seed {seed} couldn't be unraveled." }
    return
  }

  if seed == @seed { @take_up(App.new(seed)) }
  @listing = Listing.load(selected)
}

fn App.take_up(edit self, take other: App) {
  self = App { ..other, palette: @palette, has_save_failed: @has_save_failed }
}

pub fn App.apply(edit self, move: game.Move) {
  claim is_recorded(old @steps, @steps, old @game.folding, @game.folding)

  @notice.clear()
  before = @game.folding
  @game.apply(move)
  @steps.record(before, @game.folding)
}

pub fn App.take_back(edit self) {
  claim if old @steps.latest is some(latest) {
    @game.folding == latest.before
      and self == App { ..old self, game: @game, steps: latest.earlier, notice: "" }
  } else {
    self == App { ..old self, notice: "Nothing to take back." }
  }

  // It never costs a pin, even if the step made one.
  claim @game.sweater == old @game.sweater

  before = @steps.take_back() else {
    @notice = "Nothing to take back."
    return
  }

  @notice.clear()
  @game.refold(before)
}

pub fn App.go_to(edit self, screen: Screen) {
  @notice.clear()
  @screen = screen
}

pub fn App.turn_over(edit self) {
  @side = if @side is :front { :back } else { :front }
}

pub fn App.pin(edit self) {
  claim is_recorded(old @steps, @steps, old @game.folding, @game.folding)

  // Unless it pins a piece, it costs the player nothing, not even their place.
  claim if @game.sweater == old @game.sweater { @game == old @game }

  // By the time a pin is announced, it has been saved, or the title line says that it hasn't.
  claim before App.show_off(shown, _) { shown.has_save_failed or not shown.has_unsaved_pin() }

  // A pin, and the news that it has been made already, come before a near miss.
  spec puzzle = (old @game).sweater.puzzle
  spec setting = (old @game).folding.setting
  claim if puzzle.pieces.any(piece => shows(puzzle.strand, setting, piece.picture)) {
    not @notice.starts_with("Nearly!")
  } else {
    explains(@notice, puzzle, setting) and @game == old @game
  }

  before = @game.folding
  match @game.pin() {
    :pinned(index) => {
      @steps.record(before, @game.folding)
      @save_changes()
      @show_off(@part(index))
    }
    :already_pinned(index) => @notice = "You've already pinned the {@part(index).title}."
    :no_match => @notice = near_miss.refusal(@game.sweater.puzzle, @game.folding.setting)
  }
}

fn App.part(self, piece: Size) -> Part { @game.sweater.puzzle.pieces[piece].part }

// Shows a piece that has just been pinned, in its place on the sweater.
fn App.show_off(edit self, part: Part) {
  @screen = :sweater
  @side = @game.sweater.pattern.spot(part, 0, 0).side
  @notice = "That's the {part.title}!"
  if @game.sweater.puzzle.is_solved() { @notice += " The sweater is whole, and the flock is home." }
}
