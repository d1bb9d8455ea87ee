// sweater [--seed N | --new]
//
// A puzzle in which a strand of dyed wool is folded back into the sweater that it came from.
import cli
import colors { ColorSupport }
import io
import screen_io { ScreenIo }
import tasks
import terminal
import extra/term_ui as ui
import ./app { App }
import ./basket
import ./patient_screen
import ./view

// Fold a strand of wool back into a painted sweater.
data Options {
  seed: u32?,  // resume or begin this sweater, in place of the latest unfinished one
  new: Bool,   // begin a random sweater that isn't in the basket
} where not new or seed is none, "--new can't be used with --seed"

Options is cli.Cli {}

// A random seed is kept short enough to tell to a friend.
const random_seeds = 100_000

// How long the program has to finish after a signal such as SIGTERM.
const time_to_stop = 5s

// The game starts even if the basket can't be read.
fn choose_seed(options: Options) -> u32 {
  if options.seed is some(seed) { return seed }
  if not options.new {
    saves = basket.list() catch _ { [] }
    if saves.first_where(kept => not kept.progress.is_finished()) is some(latest) {
      return latest.seed
    }
  }

  drawn = u32(Random.below(random_seeds))
  basket.unused_seed(drawn) catch _ { drawn }
}

// How a game ended. A closed terminal is a signal, unless the end of its input is noticed first,
// which counts as Ctrl-C.
type Departure = quit | ctrl_c | signal

fn run_view(edit app: App) -> Departure {
  ending = patient_screen.run(edit app, (edit draft, edit provider) => {
    // A key that has been read is carried out in full, even if a signal comes while it saves.
    with ui.View = edit provider { as_cleanup(() => view.show(edit draft)) }
  })

  // Ctrl-C and a signal both interrupt the view, but only a signal cancels this task.
  if ending is :quit { :quit } else if tasks.is_canceled() { :signal } else { :ctrl_c }
}

data Outcome {
  departure: Departure,
  unsaved_seed: u32?,  // a sweater that the player left by a key, and that couldn't be saved
}

fn play(seed: u32, palette: ColorSupport) -> Outcome {
  var app = App { ..App.open(seed), palette }
  departure = run_view(edit app)

  // The view saves before it quits. Otherwise it's done here, as a cleanup, because a signal
  // cancels this task, and that would stop an ordinary save even if it had begun.
  if departure is not :quit { as_cleanup(() => app.save_changes()) }

  should_warn = departure is not :signal and app.needs_saving()
  Outcome { departure, unsaved_seed: if should_warn { app.seed } else { none } }
}

// Takes over the terminal, plays, and then puts the terminal back. That last part blocks if the
// terminal has hung, which is why `play` has saved by then.
fn run_on_screen(seed: u32, palette: ColorSupport) -> Outcome {
  (outcome, received) = terminal.full_screen(time_to_stop, screen => {
    with ScreenIo = screen.io() { play(seed, palette) }
  })

  // If a signal stopped the program, it exits by that signal once main has returned.
  if received is some(signal) { Signals.exit_with_signal(signal) }
  outcome
}

fn main() -> u8 {
  options = cli.read<Options>("sweater") catch e { return cli.report(e) }
  palette = terminal.palette(:output)
  if Terminal.is_terminal(:output) and palette is :plain | :no_color {
    return io.report(1, "sweater: the puzzle needs a terminal that shows color")
  }

  outcome = run_on_screen(choose_seed(options), palette) catch e {
    return io.report(1, "sweater: can't use the terminal: {e}")
  }

  if outcome.unsaved_seed is some(seed) { Log.line("sweater: seed {seed} couldn't be saved") }
  match outcome.departure {
    :quit => 0
    :ctrl_c | :signal => 130  // as a shell reports Ctrl-C, though a signal takes this code's place
  }
}
