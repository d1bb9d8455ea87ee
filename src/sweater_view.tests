import ./app { App, Screen }
import ./helpers/screens
import ./winning

// Where a window of this size has the sweater, in dots. Each square of `zoom` dots shows a stitch,
// and a `step` of 2 leaves out every other one.
data Place { screen: Screen, size: (Int, Int), left: Int, top: Int, zoom: Int = 1, step: Int = 1 }

const places: List<Place> = [
  Place { screen: :sweater, size: (80, 24), left: 1, top: 4 },
  Place { screen: :sweater, size: (155, 44), left: 38, top: 24 },
  Place { screen: :sweater, size: (156, 43), left: 39, top: 22 },
  Place { screen: :sweater, size: (156, 44), left: 0, top: 4, zoom: 2 },
  Place { screen: :sweater, size: (240, 66), left: 3, top: 6, zoom: 3 },
  Place { screen: :sweater, size: (77, 24), left: 19, top: 14, step: 2 },
  Place { screen: :strand, size: (80, 24), left: 41, top: 22, step: 2 },
  Place { screen: :strand, size: (160, 40), left: 81, top: 28 },
]

fn check_drawn(app: App, place: Place, side: Side) {
  dots = screens.dots(screens.draw(App { ..app, screen: place.screen, side }, place.size))
  patches = app.game.sweater.lay_out(side)
  Place { left, top, zoom, step, .. } = place
  for y in 0..sweater_height / step {
    for x in 0..sweater_width / step {
      expected = match patches.at(x * step, y * step) {
        :bare => backdrop.code
        :missing(part) => missing_color(part).code
        :stitch(dye) => dye.code
      }

      expect screens.square(dots, left + x * zoom, top + y * zoom, zoom) == expected
    }
  }
}

test "a finished sweater is drawn whole, centered and as large as it fits" {
  var app = App.new(1)
  winning.win(edit app.game)
  check_drawn(app, each(places), each(Side.all))
}

test "an unfinished one has its pinned pieces in color, and the rest in gray" {
  var app = App.new(2)
  winning.turn_dials(edit app.game, app.game.sweater.puzzle.pieces[each(0..7)].knitted_as)
  expect app.game.pin() is :pinned(_)
  check_drawn(app, each(places.filter(place => place.size == (80, 24))), each(Side.all))
}

test "the seams show between pieces that are missing" (seed: u32, side: Side) {
  patches = sweater.unraveled(seed).lay_out(side)
  for y in 1..sweater_height {
    for x in 1..sweater_width {
      :missing(part) = patches.at(x, y) else continue
      for beside in [patches.at(x - 1, y), patches.at(x, y - 1)] {
        :missing(other) = beside else continue
        expect other == part or missing_color(other).code != missing_color(part).code
      }
    }
  }
}
