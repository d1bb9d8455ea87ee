// Runs the real main on a terminal that stays open, but stops reading.
import tasks
import unix
import ./helpers/machine
import ./main
import ./helpers/player { right }
import ./save

with main

fn is_folding_saved() -> Bool {
  contents = Fs.files.get(machine.save_path(1)) else return false
  save.decode(1, contents)?.progress.setting.shape.width == 26
}

// `has_room` says whether the terminal's buffer still takes the first byte of a write.
type HungTerminal { since: Moment, has_room: Bool }

HungTerminal is Stdout {
  forward flush

  // A real one would never return, and nothing else would run.
  fn write(self, data: [u8]) {
    if Clock.now() >= @since { expect is_folding_saved() }
    Stdout.write(data)
  }

  fn write_unbuffered(self, data: [u8], more_ms: Int) -> Stdout.write_unbuffered {
    if Clock.now() < @since { return Stdout.write_unbuffered(data, more_ms) }
    _ = tasks.sleep(forever)
    if not @has_room or data.size < 2 { return :canceled }
    _ = tasks.uncanceled(forever, () => tasks.sleep(min(Duration.from_ms(more_ms), 1m)))
    :torn(1)
  }
}

test "whatever the game was doing when the terminal hung, a signal saves the folding" {
  run_as_written()
  Env.arguments = ["--seed", "1"]
  (ctrl_c, ctrl_l, ctrl_z) = ("\x03", "\x0c", "\x1a")
  signal: unix.SignalKind = each(:term, :hup)
  Stdin.after(1s, "\r++")
  Stdin.after(3s, each("", right, "b", "q", ctrl_c, ctrl_l, ctrl_z))
  Signals.after(4s, signal)
  with Stdout = HungTerminal { since: Clock.now() + 2s, has_room: each(false, true) } {
    _ = main.main()
  }

  expect is_folding_saved()
}
