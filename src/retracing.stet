// A proof that any number of steps can be taken back. The program doesn't call it.
import ./app { App }
import ./game { Move }

pub type Press = move(Move) | pin

// Makes all these presses, and then takes back a step for each one that changed the setting.
pub fn play_and_take_back(edit played: App, presses: [Press]) {
  claim played.game.folding == (old played).game.folding
  claim played.steps == (old played).steps

  first = presses.first() else return
  before = played.game.folding.setting
  match first {
    :move(move) => played.apply(move)
    :pin => played.pin()
  }

  is_step = played.game.folding.setting != before
  play_and_take_back(edit played, presses[1..])
  if is_step { played.take_back() }
}
