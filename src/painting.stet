// The lost picture: a flock of sheep in a meadow, as large as one side of the sweater.
import random { Rng }
import ./dye { Dye }
import ./grid { Grid }
import ./pattern { Side, sweater_height, sweater_width }

pub type Painting = Grid<Dye>

const standing_sheep = """
  ..wwwww.kk.
  .wwcwwwkkkk
  wwwwwcwwkkk
  wcwwwwwww..
  .wwwcwww...
  ..k...k....
  ..k...k....
  """

const grazing_sheep = """
  ..wwwww....
  .wwwcwww...
  wwcwwwwww..
  wwwwwcwwkk.
  .wwcwwwwkkk
  ..k...k..kk
  ..k...k..kk
  """

const ram = """
  ...wwwww.bb..
  .wwwcwwwbbkk.
  wwcwwwwwbkkkk
  wwwwwcwwwbkkk
  wwcwwwwcww...
  .wwwwwwww....
  ..k.k..k.k...
  ..k.k..k.k...
  """

const lamb = """
  .....kk
  .wwwwkk
  wwcww..
  .wwww..
  .k..k..
  """

const sun = """
  .sss.
  sssss
  sssss
  .sss.
  """

const barn = """
  ...ddd...
  .ddddddd.
  ddddddddd
  .rrrrrrr.
  .rrkkkrr.
  .rrkkkrr.
  """

const poppy = """
  p
  g
  """

table ink(letter: u8) -> Dye? {
  'w'  => :fleece
  'c'  => :curl
  'k'  => :soot
  'b'  => :wood
  's'  => :sun
  'p'  => :poppy
  'g'  => :dark_grass
  'r'  => :rust
  'd'  => :dark_rust
  else => none
}

pub fn paint(edit rng: Rng, side: Side) -> Painting {
  var painting = grid.filled(sweater_width, sweater_height, Dye.sky)
  paint_land(edit painting, edit rng)
  match side {
    :front => stamp(edit painting, sun, rng.between(44, 47), 5)
    :back => stamp(edit painting, barn, rng.between(42, 44), 7)
  }

  for _ in 0..12 {
    stamp(edit painting, poppy, rng.between(23, 54), rng.between(16, 34))
  }

  paint_flock(edit painting, edit rng)

  // The back is mirrored, so that its sheep don't stand where the front's do.
  if side is :back { painting.mirror() }
  painting
}

// Grass is painted in upright blades. They're speckles on the strand, and join up only in the right
// folding, which gives the eye and the meter something to find where there's no sheep.
fn paint_land(edit painting: Painting, edit rng: Rng) {
  phase = F64(rng.below(44))
  for x in 0..sweater_width {
    skyline = (10.5 + 1.6 * ((F64(x) + phase) / 7.0).sin()).to_int_clamped(0, sweater_height)
    for y in 0..skyline {
      if y >= skyline - 1 or rng.chance(0.08) { painting.put(x, y, :pale_sky) }
    }

    meadow = skyline + 2
    for y in skyline..meadow { painting.put(x, y, :hill) }

    var is_blade = rng.chance(0.4)
    for y in meadow..sweater_height {
      if rng.chance(if is_blade { 0.15 } else { 0.1 }) { is_blade = not is_blade }
      painting.put(x, y, if is_blade { :dark_grass } else { :grass })
    }
  }
}

// Each sheep strays only as far as keeps it clear of the others, and on the smallest sweater.
fn paint_flock(edit painting: Painting, edit rng: Rng) {
  flock = [
    (ewe(edit rng), rng.between(9, 12), 8),
    (ewe(edit rng), rng.between(55, 58), 8),
    (ewe(edit rng), rng.between(27, 30), rng.between(10, 11)),
    (lamb, rng.between(42, 45), rng.between(14, 15)),
    (ram, rng.between(26, 28), rng.between(20, 21)),
    (lamb, rng.between(43, 45), 22),
    (lamb, rng.between(27, 31), 30),
    (ewe(edit rng), rng.between(39, 41), 28),
  ]
  for (sheep, x, y) in flock {
    stamp(edit painting, sheep, x, y, is_mirrored: rng.chance(0.5))
  }
}

fn ewe(edit rng: Rng) -> Text {
  if rng.chance(0.6) { standing_sheep } else { grazing_sheep }
}

fn stamp(edit painting: Painting, sprite: Str, left: Int, top: Int, is_mirrored: Bool = false) {
  for y, line in sprite.lines() {
    for x, letter in line.bytes {
      dye = ink(letter) else continue
      painting.put(left + if is_mirrored { line.size - 1 - x } else { x }, top + y, dye)
    }
  }
}
