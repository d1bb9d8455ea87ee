import ./fold { Setting, Shape }
import ./game { Folding }

const example = `{"seed":1,"serial":3,"progress":{"pins":["front_yoke","collar"],`
  + `"setting":{"start":722,"shape":{"width":31,"ribbing":2,"taper":5}},"is_turned":true}}`

test "a save is written and read as this text" {
  setting = Setting { start: 722, shape: Shape { width: 31, ribbing: 2, taper: 5 } }
  progress = Progress {
    pins: [:front_yoke, :collar],
    folding: Folding { setting, is_turned: true },
  }

  kept = Save { seed: 1, serial: 3, progress }
  expect kept.encode() == example and decode(1, example) == kept
  expect kept.game().progress() == progress
}

test "a save that's cut short anywhere is damaged" {
  for size in 0..example.size { expect decode(1, example[..size]) is none }
}

fn is_read_with(before: Str, after: Str) -> Bool {
  expect example.count(before) == 1
  decode(1, example.replace(before, after)) is not none
}

test is_read_with {
  "722", "0"                   => true
  "722", "5832"                => true
  "722", "5833"                => false
  "722", "-1"                  => false
  "31", "3"                    => false
  "31", "36"                   => true
  "31", "37"                   => false
  `"ribbing":2`, `"ribbing":9` => false
  `"taper":5`, `"taper":9`     => false
  `"seed":1`, `"seed":2`       => false
  "collar", "pocket"           => false
  "collar", "front_yoke"       => false
  "taper", "tapir"             => false
  `,"is_turned":true`, ""      => false
}

test "whatever is read from a garbled save can be played" (at: u8, byte: u8) {
  var contents = copy example.bytes
  contents[at % example.size] = byte
  if decode(1, contents) is some(found) { expect found.game().progress() == found.progress }
}

test "a merge has both windows' pins, and the later folding" {
  earlier = (decode(1, example) else panic("it's damaged")).progress
  later = Progress { ..Game.new(1).progress(), pins: [:front_body, :collar] }
  expect merged(earlier, later) == Progress { ..later, pins: [:front_yoke, :front_body, :collar] }
}

fn serial_after(serials: [Int]) -> Int {
  next_serial(serials.map(serial => Save { seed: 1, serial, progress: Game.new(1).progress() }))
}

test serial_after {
  []                => 1
  [4, 9, 9, 2]      => 10
  [Int.max_value()] => Int.max_value()
}
