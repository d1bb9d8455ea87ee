// The colors of the lamps and the dyes, as the real main sends them to each kind of terminal.
import extra/tui { Color }
import ./app { App }
import ./dye { Dye }
import ./fold { Setting, Shape }
import ./grid { Grid }
import ./helpers/player { keys_for }
import ./helpers/screens
import ./main

with main

// The colors that a terminal of this kind is left showing by these keys.
fn dots_on(term: Str, keys: Str) -> Grid<Color> {
  Env.vars["TERM"] = term
  Env.arguments = ["--seed", "1"]
  Stdout.out.clear()
  Fs.files.clear()
  Stdin.after(1s, "\r{keys}")
  Stdin.after(1m, "\x03")
  expect main.main() == 130

  leave_full_screen = "\x1b[?1049l"
  var pane = tui.Pane.new(80, 24, 0)
  _ = pane.push(Stdout.out.cut_bytes(leave_full_screen).0)
  screens.dots(pane.frame(0))
}

test "in 16 colors, ribbing still has three stripes" {
  run_as_written()
  collar = App.new(1).game.sweater.puzzle.pieces.first_where(piece => piece.part is :collar)
    else panic("there's no collar")
  dots = dots_on("xterm", keys_for(collar.knitted_as))

  // These are in the middle of the first row.
  expect Set.of([17, 18, 19].map(x => dots.at(x, 37))).size == 3
}

test "a terminal whose name says that it has no color still gets 16" {
  run_as_written()
  expect dots_on(each("vt100", "xterm-mono"), "") == dots_on("xterm", "")
}

table Lamps | term: Str        | green: u8 | brightest: u8 | gray: u8 {
  full      | "xterm-256color" | 46        | 226           | 238
  basic     | "xterm"          | 10        | 15            | 8
}

// The lamps of the second to the fifth row, with four rows ribbed.
fn lamps_on(term: Str, start: Size, width: fold.Width) -> List<u8> {
  dots = dots_on(term, keys_for(Setting { start, shape: Shape { width, ribbing: 4 } }))
  List.filled_by(4, row => screens.square(dots, 37, 36 - row, 1))
}

test "the collar's lamps are green at its own start, and not six units off" {
  run_as_written()
  lamps = each(Lamps.all)
  expect lamps_on(lamps.term, 1659, 26) == [lamps.green, lamps.green, lamps.green, lamps.gray]
  expect lamps_on(lamps.term, each(1653, 1665), 26)[..3] == List.filled(3, lamps.brightest)
}

test "a sharp cuff's lamps are green too, though it can't be pinned" {
  run_as_written()
  lamps = each(Lamps.all)
  expect lamps_on(lamps.term, 2160, 16)[..3] == List.filled(3, lamps.green)
}

// A part of the screen, in dots, that reaches down to its last line.
data Area { left: Int = 0, right: Int = 80, top: Int = 0 }

// Within the area, each dye has one color on the basic terminal, and nothing else has it.
fn check_dyes_stay_apart(full: Grid<Color>, basic: Grid<Color>, area: Area) {
  var pairs = Set<(Color, Color)>()
  for y in area.top..full.height {
    for x in area.left..area.right { pairs.add((full.at(x, y), basic.at(x, y))) }
  }

  wool = pairs.filter(pair => Dye.all.any(dye => pair.0 == :numbered(dye.code)))
  expect wool.size > 0
  for (dye, shown) in wool {
    expect pairs.keys().filter(pair => pair.0 == dye or pair.1 == shown) == [(dye, shown)]
  }
}

// The finished sweater's front has all the dyes side by side.
test "in 16 colors, no dye looks like anything else" {
  set_time_limit(120s)  // A run can play the whole game twice.
  run_as_written()
  in_focus = App.new(1).game.sweater.puzzle.pieces.map(piece => keys_for(piece.knitted_as))
  solved = in_focus.join("\r\r") + "\r"
  sweaters: List<(Text, Area)> = [
    (in_focus[0] + "\r", Area {}),
    (solved, Area {}),
    (solved + " ", Area {}),
    (solved + "\t", Area { left: 41, top: 22 }),
  ]

  // Beside a folding are its lamps, which may share a dye's color.
  (keys, area) = each(sweaters + in_focus.map(typed => (typed, Area { right: 36 })))
  check_dyes_stay_apart(dots_on("xterm-256color", keys), dots_on("xterm", keys), area)
}
