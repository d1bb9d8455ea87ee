// When q asks before it quits, and what each answer does.
import system { FakeDisk }
import ../app { App }
import ../helpers/machine
import ../helpers/player { keys_to_pin, pin_front_yoke }
import ../helpers/screens { press, respond, text_after }

with Env = machine.environment(), Fs, Disk, FileInfo, FileControl = FakeDisk.new()

fn quits_after(keys: Str) -> Bool {
  var app = App.new(1)
  respond(edit app, keys).has_quit
}

test "q asks first if pins would be lost" {
  Fs.free_bytes = 0
  expect quits_after("q") and quits_after(pin_front_yoke + "qy")
  expect not quits_after(pin_front_yoke + each("q", "qny", "?q"))
}

test "declining to quit goes back to the game as it was" {
  Fs.free_bytes = 0
  expect text_after(pin_front_yoke + "q").contains("Your pins won't be kept")
  expect text_after(pin_front_yoke + "q" + each("n", "\x1b")) == text_after(pin_front_yoke)
}

test "u does nothing at q's question, which keeps the steps" {
  Fs.free_bytes = 0
  expect text_after(pin_front_yoke + "\t+qunu") == text_after(pin_front_yoke + "\t")
}

fn keys_to_finish() -> Text { List.filled_by(7, piece => keys_to_pin(piece)).join("\t") }

test "q doesn't ask once the pins are saved, or from the opening help" {
  expect quits_after(each(pin_front_yoke, keys_to_finish(), "?") + "q")
}

test "q asks about a finished sweater that couldn't be saved" {
  Fs.free_bytes = 0
  screen = text_after(keys_to_finish() + "q")
  expect screen.contains("Your pins won't be kept.") and not screen.contains("unfinished")
  expect screen.lines()[0].ends_with("not saved  7 of 7 pinned")
}

test "q doesn't ask if only the folding is lost, or if the pin can be saved by now" {
  var app = App.new(1)
  (room_at_pin, room_at_quit) = each((1_000_000, 0), (0, 1_000_000))
  Fs.free_bytes = room_at_pin
  _ = press(edit app, pin_front_yoke)
  Fs.free_bytes = room_at_quit
  expect respond(edit app, "\t+q").has_quit
  expect App.open(1).game.progress().pins == [:front_yoke]
}

test "a sweater that's only looked at leaves no trace" {
  expect quits_after(each("", "\r", "\t ", "+-") + "q") and not Fs.is_folder("state")
}
