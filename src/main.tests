// Starting the program: its options, its seed, and the terminals that it refuses.
import ./game
import ./helpers/player { keys_for }
import ./pattern

with main

test "it says so if there's no terminal" {
  Terminal.attached = false
  expect main() == 1 and Log.lines.any(line => line.contains("can't use the terminal"))
}

test "it says so if there's no color, since every stitch would look the same" {
  Env.vars["NO_COLOR"] = "1"
  expect main() == 1 and Log.lines.any(line => line.contains("shows color"))
}

test "a terminal that's dumb, or that has no TERM, is refused too" {
  term: Str? = each("dumb", "", none)
  if term is some(name) { Env.vars["TERM"] = name } else { _ = Env.vars.swap_remove("TERM") }
  expect main() == 1 and Log.lines == ["sweater: the puzzle needs a terminal that shows color"]
}

test "a seed has to be in range" {
  Env.arguments = ["--seed", each("-1", "4294967296", "wool")]
  expect main() == 2
}

test "--new is refused with --seed" {
  Env.arguments = ["--new", "--seed", "2"]
  expect main() == 2 and Log.lines.any(line => line.contains("--new can't be used with --seed"))
}

test "a random seed is never one that's in the basket, even finished" {
  run_as_written()
  basket.keep(7, game.Progress { ..game.no_progress, pins: pattern.Part.all })
  Random.below.answer_next(7)
  expect choose_seed(Options { seed: none, new: each(false, true) }) == 8
}

test "the sweater that a seed names can be played to the end" {
  run_as_written()
  Env.arguments = ["--seed", "4294967295"]
  pieces = App.new(4294967295).game.sweater.puzzle.pieces

  // Each piece's first Enter leaves the help, or the sweater that the last pin showed.
  Stdin.after(1s, pieces.map(piece => "\r{keys_for(piece.knitted_as)}\r").join(""))
  Stdin.after(1m, "q")
  expect main() == 0 and Stdout.out.contains("home.")
}
