// sweater [--seed N]
//
// A puzzle in which a strand of dyed wool is folded back into the sweater that it came from.
import cli
import colors { ColorSupport }
import io
import screen_io { ScreenIo }
import terminal
import extra/term_ui as ui
import ./app { App }
import ./view

// Fold a strand of wool back into a painted sweater.
data Options {
  seed: u32?,  // which sweater to unravel, in place of a random one
}

Options is cli.Cli {}

// A random seed is kept short enough to tell to a friend.
const random_seeds = 100_000

// How long the program has to finish after a signal such as SIGTERM.
const time_to_stop = 5s

fn play(seed: u32, palette: ColorSupport) -> ui.Ending {
  var app = App { ..App.open(seed), palette }
  ending = ui.run(edit app, (edit draft, edit provider) => with ui.View = edit provider {
    view.show(edit draft)
  })

  // A signal or a closed terminal has canceled this task, which would stop an ordinary save.
  if ending is :interrupted { as_cleanup(() => app.save_changes()) }
  ending
}

// Takes over the terminal, plays until the view ends, and then puts the terminal back.
fn run_on_screen(seed: u32, palette: ColorSupport) -> ui.Ending {
  (ending, received) = terminal.full_screen(time_to_stop, screen => with ScreenIo = screen.io() {
    play(seed, palette)
  })

  // If a signal stopped the program, it exits by that signal once main has returned.
  if received is some(signal) { Signals.exit_with_signal(signal) }
  ending
}

fn main() -> u8 {
  options = cli.read<Options>("sweater") catch e { return cli.report(e) }
  palette = terminal.palette(:output)
  if Terminal.is_terminal(:output) and palette is :plain | :no_color {
    return io.report(1, "sweater: the puzzle needs a terminal that shows color")
  }

  seed = options.seed else u32(Random.below(random_seeds))
  ending = run_on_screen(seed, palette) catch e {
    return io.report(1, "sweater: can't use the terminal: {e}")
  }

  match ending {
    :quit => 0
    :interrupted => 130  // as a shell reports Ctrl-C
  }
}
