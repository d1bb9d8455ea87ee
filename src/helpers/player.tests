// A player who knows the answers.
import ../fold { Setting, Shape }
import ../game { Game }

pub const escape = "\x1b"
pub const up = "\x1b[A"
pub const down = "\x1b[B"
pub const right = "\x1b[C"
pub const left = "\x1b[D"
pub const home = "\x1b[H"
pub const end = "\x1b[F"
pub const page_up = "\x1b[5~"
pub const page_down = "\x1b[6~"

// The keys that lead to a setting from any other.
pub fn keys_for(setting: Setting) -> Text {
  shape = setting.shape
  rows = setting.start / shape.width
  [
    "0{home}",
    "+".repeat(fold.max_width),
    "-".repeat(fold.max_width - shape.width),
    page_up.repeat(rows / 10),
    up.repeat(rows % 10),
    right.repeat(setting.start % shape.width),
    "r".repeat(shape.ribbing),
    "t".repeat(shape.taper),
  ].join("")
}

pub fn go_to(start: Size, width: fold.Width, ribbing: fold.Ribbing, taper: fold.Taper) -> Text {
  keys_for(Setting { start, shape: Shape { width, ribbing, taper } })
}

// These are seed 1's.
pub const pin_front_yoke = go_to(164, 31, 0, 0) + "\r"
pub const pin_front_body = go_to(3200, 31, 2, 0) + "\r"

pub fn keys_to_pin(piece: Size) -> Text {
  keys_for(Game.new(1).sweater.puzzle.pieces[piece].knitted_as) + "\r"
}
