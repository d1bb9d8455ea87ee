// sweater [--seed N | --new]
//
// A puzzle in which a strand of dyed wool is folded back into the sweater that it came from.
import cli
import colors { ColorSupport }
import io
import screen_io { ScreenIo }
import tasks
import terminal
import extra/term_ui as ui
import ./app { App }
import ./basket
import ./patient_screen { Backlog, PatientScreen, Unsent }
import ./view

// Fold a strand of wool back into a painted sweater.
data Options {
  seed: u32?,  // resume or begin this sweater, in place of the latest unfinished one
  new: Bool,   // begin a random sweater that isn't in the basket
} where not new or seed is none, "--new can't be used with --seed"

Options is cli.Cli {}

// A random seed is kept short enough to tell to a friend.
const random_seeds = 100_000

// How long the program has to finish after a signal such as SIGTERM.
const time_to_stop = 5s

// The game starts even if the basket can't be read.
fn choose_seed(options: Options) -> u32 {
  if options.seed is some(seed) { return seed }
  if not options.new {
    saves = basket.list() catch _ { [] }
    if saves.first_where(kept => not kept.progress.is_finished()) is some(latest) {
      return latest.seed
    }
  }

  drawn = u32(Random.below(random_seeds))
  basket.unused_seed(drawn) catch _ { drawn }
}

data Outcome {
  ending: ui.Ending,
  unsaved_seed: u32?,  // a sweater that the player left by a key, and that couldn't be saved
}

fn play(seed: u32, palette: ColorSupport) -> Outcome {
  var app = App { ..App.open(seed), palette }
  ending = with ScreenIo = PatientScreen {} {
    ui.run(edit app, (edit draft, edit provider) => with ui.View = edit provider {
      // A key that has been read is carried out in full, even if a signal comes while it saves.
      as_cleanup(() => view.show(edit draft))
    })
  }

  // Ctrl-C and a signal both interrupt the view, but only a signal cancels this task.
  is_by_key = ending is :quit or not tasks.is_canceled()

  // An ordinary save would be stopped by that, or by a signal that comes while it waits.
  if ending is :interrupted { as_cleanup(() => app.save_changes()) }

  // This blocks if the terminal has hung, so it has to come after the save.
  ScreenIo.write(Unsent.take_all())
  Outcome { ending, unsaved_seed: if is_by_key and app.needs_saving() { app.seed } else { none } }
}

// Takes over the terminal, plays until the view ends, and then puts the terminal back.
fn run_on_screen(seed: u32, palette: ColorSupport) -> Outcome {
  (outcome, received) = terminal.full_screen(time_to_stop, screen => {
    with ScreenIo = screen.io(), Unsent = Backlog {} { play(seed, palette) }
  })

  // If a signal stopped the program, it exits by that signal once main has returned.
  if received is some(signal) { Signals.exit_with_signal(signal) }
  outcome
}

fn main() -> u8 {
  options = cli.read<Options>("sweater") catch e { return cli.report(e) }
  palette = terminal.palette(:output)
  if Terminal.is_terminal(:output) and palette is :plain | :no_color {
    return io.report(1, "sweater: the puzzle needs a terminal that shows color")
  }

  outcome = run_on_screen(choose_seed(options), palette) catch e {
    return io.report(1, "sweater: can't use the terminal: {e}")
  }

  if outcome.unsaved_seed is some(seed) { Log.line("sweater: seed {seed} couldn't be saved") }
  match outcome.ending {
    :quit => 0
    :interrupted => 130  // as a shell reports Ctrl-C
  }
}
