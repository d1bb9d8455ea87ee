// Leaving puts the terminal back, and saves even if that has hung.
import tasks
import unix
import ../helpers/machine
import ../main
import ../helpers/player { right }
import ../save

with main

test "q quits, and the terminal is put back" {
  // If the q were lost, the program would rightly keep running.
  run_as_written()
  Stdin.after(1s, "\r")
  Stdin.after(2s, "q")
  expect main.main() == 0 and Terminal.mode is :normal
  expect Stdout.out.contains("Unraveled") and Stdout.out.contains("How to play")
}

test "Ctrl-C isn't a success" {
  run_as_written()
  Stdin.after(1s, "\x03")
  expect main.main() == 130
}

test "the terminal is put back after SIGTERM" {
  run_as_written()  // If the signal were lost, the program would rightly keep running.
  Signals.after(1s, :term)
  _ = main.main()
  expect Terminal.mode is :normal and Signals.exit_signal == :term
}

fn is_folding_saved() -> Bool {
  contents = Fs.files.get(machine.save_path(1)) else return false
  save.decode(1, contents)?.progress.folding.setting.shape.width == 26
}

// It stays open, but stops reading. `has_room` says whether its buffer still takes the first byte
// of a write.
type HungTerminal { since: Moment, has_room: Bool }

HungTerminal is Stdout {
  forward flush

  // A real one would never return, and nothing else would run.
  fn write(self, data: [u8]) {
    if Clock.now() >= @since { expect is_folding_saved() }
    Stdout.write(data)
  }

  fn write_unbuffered(self, data: [u8], more_ms: Int) -> Stdout.write_unbuffered {
    if Clock.now() < @since { return Stdout.write_unbuffered(data, more_ms) }
    _ = tasks.sleep(forever)
    if not @has_room or data.size < 2 { return :canceled }
    _ = tasks.uncanceled(forever, () => tasks.sleep(min(Duration.from_ms(more_ms), 1m)))
    :torn(1)
  }
}

test "whatever the game was doing when the terminal hung, a signal saves the folding" {
  run_as_written()
  Env.arguments = ["--seed", "1"]
  (ctrl_c, ctrl_l, ctrl_z) = ("\x03", "\x0c", "\x1a")
  signal: unix.SignalKind = each(:term, :hup)
  Stdin.after(1s, "\r++")
  Stdin.after(3s, each("", right, "b", "q", ctrl_c, ctrl_l, ctrl_z))
  Signals.after(4s, signal)
  with Stdout = HungTerminal { since: Clock.now() + 2s, has_room: each(false, true) } {
    _ = main.main()
  }

  expect is_folding_saved()
}
