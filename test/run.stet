// Runs the built program on a real terminal, for what a fake one can't show. The scenes share a
// save folder, and each resumes the sweater that the one before it left.
import exec
import net
import settings
import tasks
import extra/tui
import /src/dye { Dye }

// The running program, with an emulator that plays its output.
type Window { child: exec.Child, terminal: net.ConnId, screen: tui.Pane }

// Starts the program, and waits for its first screen to show these texts.
fn open(texts: [Str]) -> Window {
  program = settings.program("PROGRAM") else panic("PROGRAM isn't set")
  options = exec.Start {
    input: :terminal,
    output: :terminal,
    rows: 24,
    columns: 80,
    settings: [
      exec.EnvVar { name: "TERM", value: "xterm-256color" },
      exec.EnvVar { name: "NO_COLOR", value: "" },
      exec.EnvVar { name: "XDG_STATE_HOME", value: "state" },
    ],
    input_permit: exec.any_input(),
  }

  :started(child) = exec.start(program, options) else panic("it didn't start")
  terminal = Exec.stream(child, :input) else panic("it has no terminal")
  var window = Window { child, terminal, screen: tui.Pane.new(80, 24, 0) }
  for text in texts { window.wait_for(text) }
  window
}

fn Window.wait_for(edit self, text: Str) {
  while not @screen.frame(0).text().contains(text) {
    output = tasks.limit_waits(10s, () => @terminal.next()) catch _ { none }
    _ = @screen.push(output else panic("it didn't show {text}, but {@screen.frame(0).text()}"))
  }
}

fn Window.press(edit self, keys: Str, until: Str) {
  @terminal.add(keys.bytes)
  @wait_for(until)
}

fn widen_and_close_the_terminal() {
  var window = open(["How to play"])
  window.press("\r", until: "24 stitches")
  window.press("+", until: "25 stitches")

  // Every sweater has grass near the start of its strand.
  lines = window.screen.frame(0).runs()
  if not lines.any(runs => runs.any(run => run.style.color == :numbered(Dye.grass.code))) {
    panic("the wool's colors didn't reach the terminal")
  }

  Net.close(window.terminal)
  if tasks.limit_waits(20s, () => exec.wait_for_end(window.child)) is not :killed(_) {
    panic("it didn't end by the hangup's signal")
  }
}

fn widen_and_stop_reading() {
  var window = open(["Welcome back.", "25 stitches"])
  window.press("+", until: "26 stitches")

  // Their frames are more than the terminal's buffer holds.
  for _ in 0..10 {
    window.terminal.add("\x1b[C".bytes)
    _ = tasks.sleep(33ms)
  }

  if exec.stop(window.child, :term, 40s) is not :killed(15) { panic("it didn't end by SIGTERM") }
}

fn resume_and_quit() {
  window = open(["Welcome back.", "26 stitches"])
  window.terminal.add("q".bytes)

  // Read to the end, since it can't end while the terminal's buffer is full.
  while tasks.limit_waits(10s, () => window.terminal.next()) is not none {}
  if exec.wait_for_end(window.child) is not :exited(0) { panic("it didn't end cleanly") }
}

fn main() {
  widen_and_close_the_terminal()
  widen_and_stop_reading()
  resume_and_quit()
}
