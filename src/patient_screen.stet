// Output to a terminal that may have hung, which mustn't keep the game from saving after a signal.
// The usual provider of ScreenIo would, since its `write` blocks the whole program, and its `draw`
// goes on with a frame that it has begun.
import screen_io { ScreenIo }
import extra/term_ui as ui

// Like `ui.run`, but it returns as soon as a signal comes, even if the terminal has hung. Call it
// inside `terminal.full_screen`. What's left in the backlog at the end is dropped, since it only
// turns off the mouse and bracketed paste, and leaving the full screen does that too.
pub fn run<S: Copy + Owned>(
  edit state: S,
  view: concurrent fn(edit S, edit ui.ViewProvider),
) -> ui.Ending {
  with Backlog = BacklogText {}, ScreenIo = PatientScreen {} { ui.run(edit state, view) }
}

// What the interface has asked to `write`, which is held back until there's a chance to wait. It
// can't be a field of PatientScreen, since a provider that tasks share and edit may not wait.
shared port Backlog = BacklogText { add, take_all }

data BacklogText { text: Text = "" }

fn BacklogText.add(edit self, more: Str) { @text += more }

fn BacklogText.take_all(edit self) -> Text { replace(edit @text, "") }

// Wraps the usual provider.
data PatientScreen {}

PatientScreen is ScreenIo {
  forward size, palette, is_full_screen, hold, release, read, wait_for_resize

  fn write(self, text: Str) { Backlog.add(text) }

  fn draw(self, text: Str) -> ScreenIo.draw {
    if send(text) { :done } else { :canceled }
  }

  // Suspending blocks too, so it's only tried on a terminal that has just taken the backlog.
  fn suspend(self) -> ScreenIo.suspend {
    if send("") { ScreenIo.suspend() } else { :canceled }
  }
}

// Waits for the terminal to take the backlog and the text, and stops as soon as a signal comes.
// Returns false if that was before it took any.
fn send(text: Str) -> Bool {
  backlog = Backlog.take_all()
  match Stdout.write_unbuffered(backlog + text, more_ms: 0) {
    :done | :torn(_) => true
    :failed(_) | :malformed => true  // A closed terminal is noticed at the next read.
    :canceled | :timed_out => {
      Backlog.add(backlog)
      false
    }
  }
}
