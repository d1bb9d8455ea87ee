import io
import system { FakeDisk }
import ./app { App }
import ./basket
import ./game { Game, Progress }
import ./helpers/machine
import ./helpers/player { down, escape, pin_front_yoke, up }
import ./helpers/screens { frame_after, listed, press, text_after }

with Env = machine.environment(), Fs, Disk, FileInfo, FileControl = FakeDisk.new()

fn keep(seed: u32, pins: [Part]) {
  basket.keep(seed, Progress { ..Game.new(seed).progress(), pins })
}

test "an empty basket says so" {
  expect text_after("b" + each("", up, down, "\r", "x", "xy")).contains("Your basket is empty.")
  expect not Fs.is_folder("state")
}

test "a basket that can't be read says so" {
  keep(2, [])
  Fs.denied = [machine.folder]
  expect text_after("b").contains("The save folder couldn't be read.")
}

test "opening the basket saves a changed sweater, which comes first" {
  keep(4294967295, [:collar, :back_body])
  keep(0, Part.all)
  others: List<Text> = ["seed 0 finished", "seed 4294967295 2 of 7 pinned"]
  expect listed(frame_after("b")) == others
  expect listed(frame_after("+b")) == ["seed 1 0 of 7 pinned"] + others
}

test "Esc or b goes back to where the player was, and no dial has turned" {
  keep(2, [])
  before = each("\r", "\t ")
  expect frame_after("{before}b{up}+rt \t{each(escape, "b")}").runs() == frame_after(before).runs()
}

test "a long list scrolls, and the selection stops at its ends" {
  for seed in reverse 100..130 { keep(u32(seed), []) }
  (keys, seed) = each(("", 100), (up, 100), (down.repeat(25) + up, 124), (down.repeat(40), 129))
  expect ui.highlighted_text(frame_after("b{keys}")).starts_with("seed {seed} ")
}

test "the selected sweater's front is beside the list, as far as it's pinned" {
  pins: List<Part> = each([:front_yoke, :back_body], copy Part.all)
  keep(2, pins)
  keep(3, [])
  palette: ColorSupport = each(:ansi256, :ansi16)
  var app = App { ..App.new(1), palette, side: :back }
  dots = screens.dots(press(edit app, "b{down}"))

  // The small sweater beside the strand is checked stitch by stitch in sweater_view.tests.
  beside_strand = screens.dots(screens.draw(App { ..App.open(2), palette, screen: :strand }))
  for y in 0..20 {
    for x in 0..39 {
      expect dots.at(37 + x, 14 + y) == beside_strand.at(41 + x, 22 + y)
    }
  }
}

test "the basket can be drawn at any size" (columns: u8, rows: u8) {
  run_as_written()
  keep(2, [:collar])
  var app = App.new(1)
  app.open_basket()
  _ = screens.draw(app, (Int(columns), Int(rows)))
}

test "every screen's keys fit on its last line" {
  keep(2, [])
  expect text_after(each("", "\t", "b")).trim_end().ends_with("q quit")
}

test "resuming another sweater asks first if a pin couldn't be saved" {
  keep(2, [:collar, :back_body])
  Fs.free_bytes = 0
  var app = App.new(1)
  _ = press(edit app, "{pin_front_yoke}b")
  before = copy app
  expect press(edit app, "\r").text().contains("Your pins won't be kept.")
  _ = press(edit app, each("n", escape))
  expect app == before

  _ = press(edit app, "\ry")
  expect app == App { ..App.open(2), has_save_failed: true }
}

test "it doesn't ask if only the folding is lost" {
  keep(2, [])
  Fs.free_bytes = 0
  expect text_after("+b\r").contains("Welcome back.")
}

test "nor if the pin can be saved by now" {
  keep(2, [])
  Fs.free_bytes = 0
  var app = App.new(1)
  _ = press(edit app, "{pin_front_yoke}b")
  Fs.free_bytes = 1_000_000
  _ = press(edit app, "\r")
  expect app == App.open(2) and App.open(1).game.progress().pins == [:front_yoke]
}

test "resuming the open sweater brings in what another window has saved since" {
  var app = App.new(1)
  _ = press(edit app, "{pin_front_yoke}b")
  keep(1, Part.all[1..each(2, 7)])
  _ = press(edit app, "\r")
  expect app == App.open(1)
}

test "resuming the open sweater keeps the pin and the folding that couldn't be saved" {
  var app = App.new(1)
  keep(1, [:collar])
  Fs.free_bytes = 0
  screen = press(edit app, "{pin_front_yoke}b\r").text()
  expect screen.contains("not saved  2 of 7 pinned") and screen.contains("Start    691 of")
  expect press(edit app, "q").text().contains("Your pins won't be kept.")
}

test "resuming the open sweater keeps its pin and folding if its damaged save can't be replaced" {
  var app = App.new(1)
  _ = press(edit app, "{pin_front_yoke}b")
  Fs.write_file(machine.save_path(1), "moths")
  Fs.free_bytes = 0
  screen = press(edit app, "\r\r").text()
  expect screen.contains("not saved  1 of 7 pinned") and screen.contains("Start    691 of")
  expect press(edit app, "q").text().contains("Your pins won't be kept.")
}

test "resuming the open sweater forgets its steps, whether or not they led to a save" {
  keep(1, [])
  Fs.free_bytes = each(0, 1_000_000)
  screen = text_after("+b\ru")
  expect screen.contains("25 stitches") and screen.contains("Nothing to take back.")
}

test "steps outlast a question, where u does nothing, and another sweater's unraveling" {
  keep(2, [])
  in_basket = each("xun", "{down}xuy")
  expect frame_after("+rb{in_basket}bu").runs() == frame_after("+").runs()
}

test "a save that's damaged while it's listed begins afresh" {
  keep(2, [:collar])
  var app = App.new(1)
  _ = press(edit app, "b")
  Fs.write_file(machine.save_path(2), "moths")
  expect press(edit app, "\r\r").text().contains("That save was damaged")
  expect app.game == Game.new(2)
}

test "unraveling another sweater leaves the open one as it was" {
  keep(2, [])
  keep(3, [:collar])
  var app = App.new(1)
  before = press(edit app, pin_front_yoke)
  after = press(edit app, "b{down}xy")
  expect listed(after) == ["seed 1 1 of 7 pinned", "seed 2 0 of 7 pinned"]
  expect ui.highlighted_text(after).starts_with("seed 2 ")
  expect press(edit app, "b").runs() == before.runs()
}

test "unraveling the last sweater empties the basket, until another window saves it again" {
  var other = App.new(1)
  _ = press(edit other, pin_front_yoke)
  expect text_after("bxy").contains("Your basket is empty.")
  expect listed(press(edit other, "\t+b")) == ["seed 1 1 of 7 pinned"]
}

test "a sweater whose save can't be removed keeps its steps" {
  var app = App.new(1)
  _ = press(edit app, "+b")
  _lock = io.lock("state/unraveled-sweater/")
  expect press(edit app, "xybu").runs() == frame_after("").runs()
}

test "a sweater whose save can't be removed keeps its pins" {
  var app = App.new(1)
  _ = press(edit app, "{pin_front_yoke}b")
  _lock = io.lock("state/unraveled-sweater/")
  after = press(edit app, "xy")
  expect after.text().contains("Seed 1 couldn't be unraveled.")
  expect listed(after) == ["seed 1 1 of 7 pinned"] and app.game.progress().pins == [:front_yoke]
}

// Returns a window that has resumed seed 1 with a pin, and opened the basket.
fn in_basket_with_a_pin() -> App {
  var first = App.new(1)
  _ = press(edit first, "{pin_front_yoke}q")
  var app = App.open(1)
  _ = press(edit app, "b")
  app
}

test "a sweater whose save has gone is unraveled, even if every flush fails" {
  var app = in_basket_with_a_pin()
  Fs.syncs_before_failure = 0
  screen = press(edit app, "xy").text()
  expect screen.contains("Your basket is empty.") and screen.contains("0 of 7 pinned")
  expect not screen.contains("couldn't be unraveled")
  expect press(edit app, escape).runs() == frame_after("").runs()
  _ = press(edit app, "q")
  expect App.open(1).game == Game.new(1)
}

test "a sweater whose removal is refused comes back with its pin" {
  var app = in_basket_with_a_pin()
  Fs.failing_changes = [0]
  after = press(edit app, "xy")
  expect after.text().contains("Seed 1 couldn't be unraveled.")
  expect listed(after) == ["seed 1 1 of 7 pinned"]
  _ = press(edit app, "q")
  progress = App.open(1).game.progress()
  expect progress.pins == [:front_yoke] and progress.folding.setting.start == 691
}

const most_calls_to_unravel = 30

// What has become of the save since the basket listed it.
type Fate = whole | damaged | gone

test "whichever call fails, what the basket says of an unraveling is what I find next time" {
  keep(1, [:collar])
  var app = App.open(each(1, 2))
  app.open_basket()
  (fate, next_failures) = each((Fate.whole, 0), (:whole, 1), (:damaged, 0), (:gone, 0))
  if fate is :damaged { Fs.write_file(machine.save_path(1), "moths") }
  if fate is :gone { basket.remove(1) }

  calls_that_work = each(0..=most_calls_to_unravel)
  Fs.failing_calls = [calls_that_work] + List.filled(next_failures, 0)
  app.unravel(1)
  if calls_that_work == most_calls_to_unravel { expect Fs.failing_calls.size == 1 + next_failures }
  Fs.failing_calls = []

  is_refused = app.listing?.notice == "Seed 1 couldn't be unraveled."
  expect is_refused == Fs.files.has(machine.save_path(1))
  if app.seed == 1 {
    expect (app.game.progress().pins == [:collar]) == is_refused
    app.save_changes()
    expect App.open(1).game == app.game
  }
}
