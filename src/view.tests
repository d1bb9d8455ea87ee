// What the keys do on the strand and the sweater, and what the screen says.
import system { FakeDisk }
import ./app { Dialog, Screen }
import ./fold { Setting, Shape }
import ./helpers/machine
import ./helpers/player {
  down, end, go_to, home, keys_for, keys_to_pin, left, page_down, page_up, pin_front_body,
  pin_front_yoke, right, up,
}
import ./helpers/screens { draw, press, text_after }
import ./winning

with Env = machine.environment(), Fs, Disk, FileInfo, FileControl = FakeDisk.new()

test "the keys turn the dials" {
  expect text_after("{right}{right}{left}").contains("Start    1 of")
  expect text_after("{page_up}{page_up}{page_down}{up}{up}{down}").contains("Start    264 of")
  expect text_after("++=-").contains("26 stitches")
  expect text_after("rrrR").contains("Ribbing  2 rows")
  expect text_after("ttttT").contains("every 3 rows")
  expect text_after("rt0") == text_after("")
}

test "Home and End go to the strand's first and last row" {
  expect text_after(end).contains("Start    5,808 of 5,832")
  expect text_after(end + home) == text_after("")
}

test "the keys reach any setting from any other" (first: Setting, second: Setting) {
  set_time_limit(120s)  // Each run types a few hundred keys, and the view runs after every one.
  var app = App.new(1)
  for setting in [first, second] {
    target = Setting { ..setting, start: setting.start % (app.game.length() + 1) }
    _ = press(edit app, keys_for(target))
    expect app.game.folding.setting == target
  }
}

test "the dials don't turn while the sweater or the help hides them" {
  keys = each(up, right, end, "+", "r", "t")
  expect text_after(each("\t", "?") + keys + "\r") == text_after("")
}

test "the meter has no reading on the strand's last row" {
  expect text_after(end).contains("no rows to compare")
}

test "a wrong pin is explained until the next move" {
  expect text_after("\r").contains("No piece") and text_after("\r").contains("0 of 7 pinned")
  expect not text_after("\r+").contains("No piece")
  expect not text_after("\r\t").contains("No piece")
}

const no_piece = "No piece looks like that. Is it sharp, with its bottom edge on the first row?"

// Presses Enter at this setting, checks that it changes nothing, and returns the message's line.
fn refused_at(edit app: App, setting: Setting) -> Text {
  winning.turn_dials(edit app.game, setting)
  before = copy app
  screen = press(edit app, "\r").text()
  expect app == App { ..before, notice: app.notice }
  screen.lines()[22]
}

fn enter_says(start: Size, width: fold.Width, ribbing: fold.Ribbing, taper: fold.Taper) -> Text {
  var app = App.new(1)
  if each(false, true) { _ = press(edit app, up) }  // This mirrors the screen.
  refused_at(edit app, Setting { start, shape: Shape { width, ribbing, taper } })
}

test enter_says {
  // The front yoke
  195, 31, 0, 0  => "Nearly! It begins 1 row lower."
  288, 31, 0, 0  => "Nearly! It begins 4 rows lower."
  133, 31, 0, 0  => "Nearly! It begins 1 row higher."
  40, 31, 0, 0   => "Nearly! It begins 4 rows higher."
  9, 31, 0, 0    => no_piece
  319, 31, 0, 0  => no_piece
  196, 31, 0, 0  => no_piece

  // The front body
  3324, 31, 0, 0 => "Nearly! It begins 2 rows lower, with ribbing."
  3262, 31, 1, 0 => "Nearly! It begins 1 row lower, with ribbing."
  3262, 31, 2, 0 => no_piece

  // A sleeve
  2288, 16, 0, 2 => "Nearly! It begins 4 rows lower, with ribbing."
  2128, 16, 5, 2 => "Nearly! It begins 1 row higher."
  2160, 16, 4, 0 => no_piece

  // The collar
  1607, 26, 5, 0 => "Nearly! It begins 1 row higher."
  1711, 26, 3, 0 => no_piece
}

test "a near miss leaves the hint alone, and its advice leads to the pin" {
  var app = App.new(1)
  screen =
    press(edit app, keys_for(Setting { start: 195, shape: Shape { width: 31 } }) + "\r").text()
  expect ["Nearly!", "Start    195 of", "Hint     66%", "0 of 7 pinned"].all(
    text => screen.contains(text)
  )
  expect not press(edit app, down).text().contains("Nearly!")
  expect press(edit app, "\r").text().contains("That's the front yoke!")
}

test "a body that's sharp above its ribbing is pinned once that's brought in" {
  refused = keys_for(Setting { start: 3324, shape: Shape { width: 31 } }) + "\r"
  expect not text_after(refused + each("r", "\t")).contains("Nearly!")
  expect text_after(refused + "r{down}r{down}").contains("Start    3,200 of")
  expect text_after(refused + "r{down}r{down}\r").contains("That's the front body!")
}

test "nothing is nearly a piece that has been pinned" {
  var app = App.new(1)
  _ = press(edit app, pin_front_yoke + "\t")
  shape = Shape { width: 31 }
  expect refused_at(edit app, Setting { start: 195, shape }) == no_piece
  expect refused_at(edit app, Setting { start: 164, shape })
    == "You've already pinned the front yoke."
}

test "each piece can be reached and pinned with the keys" {
  expect text_after(keys_to_pin(each(0..7))).contains("1 of 7 pinned")
}

test "seed 7's pieces are where players have always found them" {
  var app = App.new(7)
  expect app.game.length() == 6235
  for (title, keys) in [
    ("front yoke", go_to(184, 31, 0, 0)),
    ("left sleeve", go_to(1176, 22, 2, 4)),
    ("back body", go_to(2180, 30, 2, 0)),
    ("collar", go_to(3225, 26, 4, 0)),
    ("front body", go_to(3803, 31, 4, 0)),
    ("back yoke", go_to(4820, 30, 0, 0)),
    ("right sleeve", go_to(5491, 16, 4, 2)),
  ] {
    expect press(edit app, "{keys}\r").text().contains("That's the {title}!")
    _ = press(edit app, "\t")
  }
}

test "a pin shows its side of the sweater, which can be turned over" {
  var app = App.new(1)
  back_yoke = app.game.sweater.puzzle.pieces.find_where(piece => piece.part is :back_yoke)
  screen = press(edit app, keys_to_pin(back_yoke else panic("there's no back yoke"))).text()
  expect screen.contains("That's the back yoke!") and screen.contains("The back")
  expect press(edit app, " ").text().contains("The front")
  expect press(edit app, " ").text().contains("The back")
  expect press(edit app, "\t").text().contains("Width")
}

test "Tab shows the sweater, and the key that leaves it pins nothing" {
  in_focus = keys_for(App.new(1).game.sweater.puzzle.pieces[0].knitted_as)
  expect text_after(in_focus + "\t").contains("The front")
  expect text_after(in_focus + "\t" + each("\t", "\r", "\x1b")) == text_after(in_focus)
}

test "a piece can be pinned from either side" {
  var app = App.new(1)
  is_turned = each(false, true)
  if is_turned { _ = press(edit app, up) }
  piece = app.game.sweater.puzzle.pieces[each(0..7)]
  winning.turn_dials(edit app.game, piece.knitted_as)
  expect app.game.folding.is_turned == is_turned
  expect press(edit app, "\r").text().contains("That's the {piece.part.name.replace("_", " ")}!")
}

test "a piece counts only once" {
  screen = text_after(pin_front_yoke + "\t" + pin_front_yoke)
  expect screen.contains("already pinned the front yoke") and screen.contains("1 of 7 pinned")
}

test "u after a pin brings back its folding, and the piece stays pinned and saved" {
  var app = App.new(1)
  piece = app.game.sweater.puzzle.pieces[each(0..7)]
  _ = press(edit app, keys_for(piece.knitted_as))
  sharp = game.Progress { ..app.game.progress(), pins: [piece.part] }
  expect press(edit app, "\r\tu").text().contains("1 of 7 pinned") and app.game.progress() == sharp

  // u doesn't save, any more than a move does.
  expect App.open(1).game.folding.setting.start == piece.end
  expect press(edit app, "\r").text().contains("You've already pinned")
  _ = press(edit app, "b")
  expect App.open(1).game.progress() == sharp
}

test "a refused pin isn't a step" {
  before = each("+", pin_front_yoke + "\tu")
  expect text_after(before + "\ru") == text_after(before + "u")
}

test "u leaves the same side of the sweater up" { expect text_after("+ u\t").contains("The back") }

type Action = move(u8) | take_back | other(u8)

const move_keys: List<Text> = [
  left,
  right,
  up,
  down,
  page_up,
  page_down,
  home,
  end,
  "+",
  "=",
  "-",
  "r",
  "R",
  "t",
  "T",
  "0",
]

const other_keys: List<Text> = ["\r", " ", "U", "\tu\t", "bub", "?u?"]

test "u agrees with a plain list of foldings" (actions: List<Action>) {
  var app = App.new(1), earlier = List<game.Folding>()
  winning.turn_dials(edit app.game, app.game.sweater.puzzle.pieces[0].knitted_as)
  for action in actions + List.filled(actions.size, Action.take_back) {
    before = app.game.progress()
    _ = press(edit app, match action {
      :move(index) => move_keys[index % move_keys.size]
      :take_back => "u"
      :other(index) => other_keys[index % other_keys.size]
    })

    if app.screen is :sweater { _ = press(edit app, "\t") }
    if action is :take_back {
      expect app.notice == if earlier.is_empty() { "Nothing to take back." } else { "" }
      folding = earlier.pop() else before.folding
      expect app.game.progress() == game.Progress { pins: before.pins, folding }
    } else if app.game.folding.setting != before.folding.setting {
      earlier.push(before.folding)
    }
  }
}

test "a cuff isn't taken for the collar while its sleeve's taper is still to be set" {
  var app = App.new(41)
  sleeve = app.game.sweater.puzzle.pieces.first_where(piece => piece.knitted_as.shape.taper == 4)
    else panic("there's no such sleeve")
  cuff = Setting { ..sleeve.knitted_as, shape: Shape { ..sleeve.knitted_as.shape, taper: 0 } }
  _ = press(edit app, keys_for(cuff) + "\r")
  expect app.notice.starts_with("No piece")
  expect app.game.folding.setting == cuff
}

test "the last pin, and no earlier one, brings the flock home" {
  var app = App.new(1)
  for piece in reverse 0..7 {
    expect press(edit app, keys_to_pin(piece)).text().contains("the flock is home") == (piece == 0)
    _ = press(edit app, "\t")
  }
}

test "a screen of any size can be drawn" (columns: u8, rows: u8, screen: Screen, dialog: Dialog?) {
  _ = draw(App { ..App.new(1), screen, dialog }, (Int(columns), Int(rows)))
}

test "a window that's too small says so" {
  expect draw(App.new(1), each((79, 24), (80, 16))).text().contains("too small")
}

test "the help fits the screen, and the Enter that closes it pins nothing" {
  expect help.lines().all(line => text_after("?").contains(line))
  expect text_after("?").contains("green lamp") and text_after("?").contains("open the basket")
  expect text_after("?" + each("\r", "?", "\x1b")) == text_after("")
}

test "the help lists u, and leaves the title line in view" {
  screen = text_after("?")
  expect screen.contains("u               take back your last step")
  expect screen.lines()[0] == text_after("").lines()[0] and screen.contains("enter play")
}

test "a save that can't be read says so, and keeps its pins" {
  _ = text_after(pin_front_yoke)
  Fs.denied = [machine.save_path(1)]
  var app = App.open(1)
  expect press(edit app, "\r").text().contains("That save couldn't be read.")
  expect press(edit app, pin_front_body).text().contains("not saved")
  Fs.denied = []
  _ = press(edit app, "q")
  expect App.open(1).game.progress().pins == [:front_yoke, :front_body]
}

test "the title names the seed, so that a sweater can be played again" {
  var app = App.new(98_765)
  expect press(edit app, "").text().contains("seed 98765 ")
}
