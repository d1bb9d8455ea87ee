// Output to a terminal that may have hung, which mustn't keep the game from saving after a signal.
// The usual provider of ScreenIo would, since its `write` blocks the whole program, and its `draw`
// goes on with a frame that it has begun.
import screen_io { ScreenIo }

// What the interface has asked to `write`, which is held back until there's a chance to wait.
pub shared port Unsent = Backlog { add, take_all }

pub data Backlog { text: Text = "" }

fn Backlog.add(edit self, more: Str) { @text += more }

fn Backlog.take_all(edit self) -> Text { replace(edit @text, "") }

// Wraps the usual provider.
pub data PatientScreen {}

pub PatientScreen is ScreenIo {
  forward size, palette, is_full_screen, hold, release, read, wait_for_resize

  fn write(self, text: Str) { Unsent.add(text) }

  fn draw(self, text: Str) -> ScreenIo.draw {
    if send(text) { :done } else { :canceled }
  }

  // Suspending blocks too, so it's only tried on a terminal that has just taken the backlog.
  fn suspend(self) -> ScreenIo.suspend {
    if send("") { ScreenIo.suspend() } else { :canceled }
  }
}

// Waits for the terminal to take the backlog and the text, and stops as soon as a signal comes.
// Returns false if that was before it took any.
fn send(text: Str) -> Bool {
  backlog = Unsent.take_all()
  match Stdout.write_unbuffered(backlog + text, more_ms: 0) {
    :done | :torn(_) => true
    :failed(_) | :malformed => true  // A closed terminal is noticed at the next read.
    :canceled | :timed_out => {
      Unsent.add(backlog)
      false
    }
  }
}
