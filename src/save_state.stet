// Whether the open sweater is saved, as far as this window knows, and saving it if it isn't.
part of app

// What the window last found in its sweater's save, or put there. Another window may have changed
// the file since.
pub type SaveState =
  | no_save
  | whole(Progress)
  | damaged  // until a save succeeds, since one that fails may already have set the file aside

// The progress that needs no saving. After damage, there's no such thing.
fn SaveState.kept(self) -> Progress? {
  match self {
    :no_save => game.no_progress
    :whole(saved) => saved
    :damaged => none
  }
}

pub fn App.needs_saving(self) -> Bool { @save_state.kept() != @game.progress() }

pub fn App.has_unsaved_pin(self) -> Bool {
  claim result == any piece in @game.sweater.puzzle.pieces {
    piece.is_pinned and not (@save_state is :whole(saved) and saved.pins.has(piece.part))
  }

  kept_pins = @save_state.kept()?.pins else []
  @game.progress().pins.any(part => not kept_pins.has(part))
}

pub fn App.save_changes(edit self) {
  spec current = (old @game).progress()
  claim before basket.keep(seed, kept) { seed == old @seed and kept == current }

  // A save that this window resumed or wrote is never just assumed to be whole.
  claim if old @save_state is :whole(_) { basket.is_damaged(old @seed) called }

  // A change or a damaged save is written, or else the player is told that it wasn't.
  claim (basket.keep called) == (has_changed(old @save_state, current) or knows_of_damage(old self))
  claim if basket.keep returned _ {
    self == App { ..old self, save_state: :whole(current), has_save_failed: false }
  } else if basket.keep never called {
    self == old self
  } else {
    save_state = if knows_of_damage(old self) { SaveState.damaged } else { old @save_state }
    self == App { ..old self, save_state, has_save_failed: true }
  }

  if @save_state is :whole(_) and basket.is_damaged(@seed) { @save_state = :damaged }
  if not @needs_saving() { return }
  progress = @game.progress()
  basket.keep(@seed, progress) catch _ {
    @has_save_failed = true
    return
  }

  @save_state = :whole(progress)
  @has_save_failed = false
}

spec fn has_changed(state: SaveState, current: Progress) -> Bool {
  current != if state is :whole(saved) { saved } else { game.no_progress }
}

spec fn knows_of_damage(before: App) -> Bool {
  before.save_state is :damaged
    or (before.save_state is :whole(_) and basket.is_damaged(before.seed) returned true)
}
