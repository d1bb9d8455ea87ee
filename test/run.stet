// Types into the built program, PROGRAM, on a terminal of its own, and checks what it draws.
//
// Keep this to starting, a key or two and quitting. Test whole screens with a ui.Session.
import exec
import net
import settings
import tasks
import extra/tui
import /src/dye { Dye }

// Plays the program's output on `screen`, which is a terminal emulator, until that shows `text`.
fn wait_for(terminal: net.Conn, edit screen: tui.Pane, text: Str) {
  while not screen.frame(0).text().contains(text) {
    output = tasks.limit_waits(10s, () => terminal.next()) catch _ { none }
    _ = screen.push(output else panic("it didn't show {text}, but {screen.frame(0).text()}"))
  }
}

fn start() -> exec.Child {
  program = settings.program("PROGRAM") else panic("PROGRAM isn't set")
  options = exec.Start {
    input: :terminal,
    output: :terminal,
    rows: 24,
    columns: 80,
    settings: [
      exec.EnvVar { name: "TERM", value: "xterm-256color" },
      exec.EnvVar { name: "NO_COLOR", value: "" },
      exec.EnvVar { name: "XDG_STATE_HOME", value: "state" },
    ],
    input_permit: exec.any_input(),
  }

  // To pass arguments, write "{program} ARG" in place of `program`.
  :started(child) = exec.start(program, options) else panic("it didn't start")
  child
}

fn widen_and_close_the_terminal() {
  child = start()
  terminal = Exec.stream(child, :input) else panic("it has no terminal")
  var screen = tui.Pane.new(80, 24, 0)
  wait_for(terminal, edit screen, "How to play")
  terminal.add("\r".bytes)
  wait_for(terminal, edit screen, "24 stitches")
  terminal.add("+".bytes)
  wait_for(terminal, edit screen, "25 stitches")

  // Every sweater has grass near the start of its strand.
  if not screen.frame(0)
      .runs()
      .any(runs => runs.any(run => run.style.color == :numbered(Dye.grass.code))) {
    panic("the wool's colors didn't reach the terminal")
  }

  Net.close(terminal)
  if tasks.limit_waits(20s, () => exec.wait_for_end(child)) is not :killed(_) {
    panic("it didn't end by the hangup's signal")
  }
}

fn widen_and_stop_reading() {
  child = start()
  terminal = Exec.stream(child, :input) else panic("it has no terminal")
  var screen = tui.Pane.new(80, 24, 0)
  wait_for(terminal, edit screen, "Welcome back.")
  wait_for(terminal, edit screen, "25 stitches")
  terminal.add("+".bytes)
  wait_for(terminal, edit screen, "26 stitches")

  // Their frames are more than the terminal's buffer holds.
  for _ in 0..10 {
    terminal.add("\x1b[C".bytes)
    _ = tasks.sleep(33ms)
  }

  if exec.stop(child, :term, 40s) is not :killed(15) { panic("it didn't end by SIGTERM") }
}

fn resume_and_quit() {
  child = start()
  terminal = Exec.stream(child, :input) else panic("it has no terminal")
  var screen = tui.Pane.new(80, 24, 0)
  wait_for(terminal, edit screen, "Welcome back.")
  wait_for(terminal, edit screen, "26 stitches")
  terminal.add("q".bytes)

  // Read to the end, since it can't end while the terminal's buffer is full.
  while tasks.limit_waits(10s, () => terminal.next()) is not none {}
  if not exec.wait_for_end(child) is :exited(0) { panic("it didn't end cleanly") }
}

fn main() {
  widen_and_close_the_terminal()
  widen_and_stop_reading()
  resume_and_quit()
}
