// What's kept of a sweater, and the rules for reading and replacing it. There's no disk here.
import json { Json }
import ./game { Game, Progress }
import ./pattern { Part }

pub data Save {
  seed: u32,
  serial: Int,  // higher for a later save of any sweater, even if the clock has been set back
  progress: Progress,
}

pub Save is Json { is_saved = true }

// It ends at its closing brace, so it can't be cut short and still be read.
pub fn Save.encode(self) -> Text {
  // The text reads back as this save, and as no other.
  claim json.spells(result, self) and json.try_decode<Save>(result) == self

  json.encode(self)
}

// Returns none if the contents are damaged.
pub fn decode(seed: u32, contents: [u8]) -> Save? {
  claim if result is some(found) { found.seed == seed }

  found = json.decode_saved<Save>(contents) catch _ { return none }
  if found.seed == seed and found.makes_sense() { found } else { none }
}

// The other dials' ranges are in their types, which are checked as they're read.
fn Save.makes_sense(self) -> Bool {
  @progress.folding.setting.start <= Game.new(@seed).length()
    and Part.all.all(part => @progress.pins.count(pin => pin == part) <= 1)
}

pub fn Save.game(self) -> Game {
  // It has the pins that were saved and no others, and the same folding.
  claim every part: Part {
    result.sweater.puzzle.has_pinned(part) == @progress.pins.has(part)
  }

  claim result.folding == @progress.folding

  var resumed = Game.new(@seed)
  resumed.restore(@progress)
  resumed
}

// What to save in place of `earlier`, which another window may have written.
pub fn merged(earlier: Progress, later: Progress) -> Progress {
  claim every part: Part {
    result.pins.has(part) == (earlier.pins.has(part) or later.pins.has(part))
  }

  claim result.folding == later.folding

  Progress {
    ..later,
    pins: Part.all.filter(part => earlier.pins.has(part) or later.pins.has(part)),
  }
}

// Only an edited file can have the highest number there is. A tie with it beats not saving.
pub fn next_serial(saves: [Save]) -> Int {
  claim every other in saves { result > other.serial or result == Int.max_value() }

  latest = saves.max_by(other => other.serial) else return 1
  latest.serial.saturating_add(1)
}
