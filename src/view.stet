// What the screen shows, and what each key does.
import extra/term_ui as ui
import extra/tui { Key, Style }
import ./app { App }
import ./game { Move }
import ./strand_view
import ./sweater_view

const moves: List<(Key, Move)> = [
  (:left, :slide(-1)),
  (:right, :slide(1)),
  (:up, :scroll(1)),
  (:down, :scroll(-1)),
  (:page_up, :scroll(10)),
  (:page_down, :scroll(-10)),
  (:home, :to_first),
  (:end, :to_last),
  (:char('+'), :widen(1)),
  (:char('='), :widen(1)),
  (:char('-'), :widen(-1)),
  (:char('r'), :rib(1)),
  (:char('R'), :rib(-1)),
  (:char('t'), :taper(1)),
  (:char('T'), :taper(-1)),
  (:char('0'), :straighten),
]

// This runs again after every key or timer, so it changes the state only inside a handler.
pub fn show(edit app: App) {
  title_line(app)
  match app.screen {
    :strand => strand_screen(edit app)
    :sweater => sweater_screen(edit app)
  }

  if ui.is_pressed(:char(' '), help: "turn it over") { app.turn_over() }
  if ui.is_pressed(:char('q'), help: "quit") { ui.quit() }
  ui.label(app.notice, style: Style { color: :yellow })
  ui.key_help()
}

fn title_line(app: App) {
  puzzle = app.game.sweater.puzzle
  ui.row(gap: 2, () => {
    ui.label("The Unraveled Sweater", style: Style { bold: true })
    ui.label("seed {app.seed}", style: Style { dim: true }, width: :fill)
    ui.label("{puzzle.pinned_count()} of {puzzle.pieces.size} pinned")
  })
}

fn strand_screen(edit app: App) {
  strand_view.show(app.game, app.side)
  for (key, move) in moves {
    if ui.is_pressed(key) { app.apply(move) }
  }

  if ui.is_pressed(:enter, help: "pin") { app.pin() }
  if ui.is_pressed(:tab, help: "see the sweater") { app.go_to(:sweater) }
}

fn sweater_screen(edit app: App) {
  ui.label("The {app.side.name}", align: :center)
  sweater_view.show(app.game.sweater, app.side)
  if ui.is_pressed(:tab, help: "back to the strand")
      or ui.is_pressed(:enter)
      or ui.is_pressed(:escape) {
    app.go_to(:strand)
  }
}
