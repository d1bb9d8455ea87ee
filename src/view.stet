// What the screen shows, and what each key does.
import extra/term_ui as ui
import extra/tui { Key, Style }
import ./app { App, carries_on }
import ./basket
import ./basket_view
import ./game { Move }
import ./strand_view
import ./sweater_view

const moves: List<(Key, Move)> = [
  (:left, :slide(-1)),
  (:right, :slide(1)),
  (:up, :scroll(1)),
  (:down, :scroll(-1)),
  (:page_up, :scroll(10)),
  (:page_down, :scroll(-10)),
  (:home, :to_first),
  (:end, :to_last),
  (:char('+'), :widen(1)),
  (:char('='), :widen(1)),
  (:char('-'), :widen(-1)),
  (:char('r'), :rib(1)),
  (:char('R'), :rib(-1)),
  (:char('t'), :taper(1)),
  (:char('T'), :taper(-1)),
  (:char('0'), :straighten),
]

const help = """
  Someone painted sheep on a sweater, and someone else unraveled it.
  Its seven pieces lie along this strand, with speckled scrap between.
  Fold the strand into rows, from the bottom up, until one is sharp.

  ↑ ↓ PgUp PgDn   scroll until a piece begins at the first row
  - +             change the width, until its streaks stack up
  ← →             slide the start, until the double image joins
  r R             more or fewer rows of ribbing, the doubled red yarn
  t T             set how often a sleeve widens above its cuff
  Enter           pin it, with its bottom edge on the first row
  0  Home  End    clear ribbing and taper, or jump to an end
  u               take back your last step, but leave your pins in
  b               open the basket, where your sweaters are saved:
                  Enter resumes one, and x unravels it again

  The hint is how well neighboring rows agree, in the lowest {strand_view.metered_rows}.
  Each row's lamp shows the same for it and the row below.
  A green lamp means that the two agree by 100%.
  The first piece has no ribbing or taper, and is about 30 wide.
  """

// This runs again after every key or timer, so it changes the state only inside a handler.
pub fn show(edit app: App) {
  // No key, on any screen, changes the strand or unpins a piece, except by going to another
  // sweater or unraveling this one.
  claim carries_on(old app, app)
    or any App.resume(_, seed) returned _ { seed != (old app).seed }
    or any basket.remove(seed) returned _ { seed == (old app).seed }

  // Nothing is unraveled until the player has said yes to a question that names its seed.
  claim before basket.remove(seed) { agrees_to_unravel(_, seed) returned true }

  // No key ends the game without first trying to save it.
  claim before ui.quit() { App.save_changes called }

  title_line(app)
  if app.listing is none { game_screen(edit app) } else { basket_screen(edit app) }
  if ui.is_pressed(:char('?'), help: "help") { app.dialog = :help }
  if ui.is_pressed(:char('q'), help: "quit") { save_and_quit(edit app) }
  ui.label(app.listing?.notice else app.notice, style: Style { color: :yellow })
  ui.key_help()

  match app.dialog {
    some(:help) => help_dialog(edit app)
    some(:confirm_quit) => if agrees_to_leave(edit app, "quit", "keep playing") {
      save_and_quit(edit app, may_lose_pins: true)
    }
    some(:confirm_resume(seed)) => {
      if agrees_to_leave(edit app, "resume seed {seed}", "go back") { app.resume(seed) }
    }
    some(:confirm_unravel(seed)) => if agrees_to_unravel(edit app, seed) { app.unravel(seed) }
    none => {}
  }
}

fn title_line(app: App) {
  puzzle = app.game.sweater.puzzle
  ui.row(gap: 2, () => {
    ui.label("The Unraveled Sweater", style: Style { bold: true })
    ui.label("seed {app.seed}", style: Style { dim: true }, width: :fill)
    if app.has_save_failed {
      ui.label("not saved", style: Style { color: :red, bold: true })
    }

    ui.label("{puzzle.pinned_count()} of {puzzle.pieces.size} pinned")
  })
}

fn game_screen(edit app: App) {
  claim carries_on(old app, app)

  match app.screen {
    :strand => strand_screen(edit app)
    :sweater => sweater_screen(edit app)
  }

  if ui.is_pressed(:char(' '), help: "turn it over") { app.turn_over() }
  if ui.is_pressed(:char('b'), help: "basket") { app.open_basket() }
}

fn strand_screen(edit app: App) {
  strand_view.show(app.game, app.side, app.palette)
  for (key, move) in moves {
    if ui.is_pressed(key) { app.apply(move) }
  }

  if ui.is_pressed(:char('u')) { app.take_back() }
  if ui.is_pressed(:enter, help: "pin") { app.pin() }
  if ui.is_pressed(:tab, help: "see the sweater") { app.go_to(:sweater) }
}

fn sweater_screen(edit app: App) {
  ui.label("The {app.side.name}", align: :center)
  sweater_view.show(app.game.sweater, app.side, app.palette)
  if ui.is_pressed(:tab, help: "back to the strand")
      or ui.is_pressed(:enter)
      or ui.is_pressed(:escape) {
    app.go_to(:strand)
  }
}

fn basket_screen(edit app: App) {
  claim carries_on(old app, app) or any App.resume(_, seed) returned _ { seed != (old app).seed }

  edit listing = app.listing else return
  basket_view.show(edit listing, app.palette)
  if listing.saves.value.get(listing.selected)?.seed is some(seed) {
    if ui.is_pressed(:enter, help: "resume") { app.ask_to_resume(seed) }
    if ui.is_pressed(:char('x'), help: "unravel") { app.dialog = :confirm_unravel(seed) }
  }

  if ui.is_pressed(:escape, help: "back") or ui.is_pressed(:char('b')) { app.listing = none }
}

// Asks first if a pin would be lost, unless the player has agreed to that. It tries to save even
// then, since the folder may work by now.
fn save_and_quit(edit app: App, may_lose_pins: Bool = false) {
  app.save_changes()
  if may_lose_pins or not app.has_unsaved_pin() { ui.quit() } else { app.dialog = :confirm_quit }
}

fn help_dialog(edit app: App) {
  ui.dialog("help", "How to play", width: :fixed(74), () => {
    ui.text(help)
    if ui.is_pressed(:enter, help: "play") or ui.is_pressed(:escape) or ui.is_pressed(:char('?')) {
      app.dialog = none
    }

    if ui.is_pressed(:char('q'), help: "quit") { save_and_quit(edit app) }
    ui.key_help()
  })
}

fn agrees_to_leave(edit app: App, yes: Str, no: Str) -> Bool {
  is_finished = app.game.sweater.puzzle.is_solved()
  title = if is_finished { "Leave the sweater?" } else { "Leave the sweater unfinished?" }
  agrees(edit app, Question { title, warning: "Your pins won't be kept.", yes, no })
}

fn agrees_to_unravel(edit app: App, seed: u32) -> Bool {
  title = "Unravel seed {seed} again?"
  agrees(edit app, Question {
    title,
    warning: "All its pins will come out.",
    yes: "unravel",
    no: "keep it",
  })
}

// `yes` and `no` say what each answer does.
data Question { title: Str, warning: Str, yes: Str, no: Str }

// Shows a question until it's answered, and returns true when y is pressed.
fn agrees(edit app: App, question: Question) -> Bool {
  var is_agreed = false
  ui.dialog("question", question.title, gap: 1, () => {
    ui.text(question.warning)
    is_agreed = ui.is_pressed(:char('y'), help: question.yes)
    if is_agreed or ui.is_pressed(:char('n'), help: question.no) or ui.is_pressed(:escape) {
      app.dialog = none
    }

    ui.key_help()
  })

  is_agreed
}
