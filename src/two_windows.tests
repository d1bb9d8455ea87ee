// Two windows act in any order on a disk that fills, empties and damages saves. After each
// action, they and the basket have to agree with a plain model of the rules.
import system { FakeDisk }
import ./app { App }
import ./basket
import ./game { Folding, Game }
import ./helpers/machine
import ./winning

with Env = machine.environment(), Fs, Disk, FileInfo, FileControl = FakeDisk.new()

type Seed = u32 where it < 2
type PieceIndex = Int where 0 <= it < 7

type Action =
  | pin(PieceIndex)
  | scroll(i8)
  | save
  | resume(Seed)
  | unravel(Seed)
  | fill_disk(Bool)
  | damage

// What a player can see of a sweater.
data Seen { pins: Set<Int>, folding: Folding }

fn seen(current: Game) -> Seen {
  pins = [0, 1, 2, 3, 4, 5, 6].filter(index => current.sweater.puzzle.pieces[index].is_pinned)
  Seen { pins: Set.of(pins), folding: current.folding }
}

data ModelBasket {
  latest_first: List<(u32, Seen)> = [],
  damaged: Set<u32> = Set(),
  is_full: Bool = false,
}

data ModelWindow {
  seed: u32,
  now: Seen,
  saved: Seen?,  // none once the window has found its save damaged
  has_resumed_or_saved: Bool,
}

fn ModelBasket.look_up(self, seed: u32) -> ModelWindow {
  for (other, kept) in @latest_first {
    if other == seed {
      return ModelWindow { seed, now: kept, saved: kept, has_resumed_or_saved: true }
    }
  }

  fresh = seen(Game.new(seed))
  ModelWindow { seed, now: fresh, saved: fresh, has_resumed_or_saved: false }
}

fn ModelBasket.set_aside(edit self, seed: u32) { _ = @damaged.swap_remove(seed) }

fn ModelBasket.remove(edit self, seed: u32) { @latest_first.retain(entry => entry.0 != seed) }

fn ModelBasket.save(edit self, edit window: ModelWindow) {
  if window.has_resumed_or_saved and @damaged.has(window.seed) { window.saved = none }
  if window.saved == window.now { return }
  @set_aside(window.seed)
  if @is_full { return }
  pins = @look_up(window.seed).now.pins.union(window.now.pins)
  @remove(window.seed)
  @latest_first.insert(0, (window.seed, Seen { ..window.now, pins }))
  window.saved = window.now
  window.has_resumed_or_saved = true
}

fn ModelBasket.resume(edit self, edit window: ModelWindow, seed: u32) {
  @set_aside(seed)
  var opened = @look_up(seed)
  if seed == window.seed {
    opened.now.pins.add_all(window.now.pins)
    if window.saved != window.now { opened.now.folding = window.now.folding }
  }

  window = opened
}

fn act(edit real: App, edit window: ModelWindow, edit model: ModelBasket, action: Action) {
  if action is :save | :resume(_) | :unravel(_) {
    real.open_basket()
    model.save(edit window)
  }

  match action {
    :pin(index) => {
      winning.turn_dials(edit real.game, real.game.sweater.puzzle.pieces[index].knitted_as)
      real.pin()
      window.now.folding = seen(real.game).folding
      if window.now.pins.has(index) { return }
      window.now.pins.add(index)
      model.save(edit window)
    }
    :scroll(rows) => {
      real.apply(:scroll(rows))
      window.now.folding = seen(real.game).folding
    }
    :save => {}
    :resume(seed) => {
      real.dialog = none
      real.ask_to_resume(seed)
      saved_pins = window.saved?.pins else Set<Int>()
      asks = seed != window.seed and not saved_pins.has_all(window.now.pins)
      expect (real.dialog == :confirm_resume(seed)) == asks
      if asks { real.resume(seed) }
      model.resume(edit window, seed)
    }
    :unravel(seed) => {
      real.unravel(seed)
      model.set_aside(seed)
      model.remove(seed)
      if seed == window.seed { window = model.look_up(seed) }
    }
    :fill_disk(is_full) => model.is_full = is_full
    :damage => {
      Fs.write_file(machine.save_path(window.seed), "moths")
      model.remove(window.seed)
      model.damaged.add(window.seed)
    }
  }
}

test "two windows and their basket follow the model" (actions: List<(Bool, Action)>) {
  run_as_written()  // The model says exactly which saves fail. durability.tests has other faults.
  var apps = [App.new(0), App.new(0)], model = ModelBasket {}
  var windows = [model.look_up(0), model.look_up(0)]
  for (is_first, action) in actions {
    which = if is_first { 0 } else { 1 }
    Fs.free_bytes = if model.is_full { 0 } else { 1_000_000 }
    act(edit apps[which], edit windows[which], edit model, action)
    expect apps[which].seed == windows[which].seed and seen(apps[which].game) == windows[which].now
    expect basket.list().map(kept => (kept.seed, seen(kept.game()))) == model.latest_first
  }
}
