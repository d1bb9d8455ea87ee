// Runs the real main in windows that share a simulated machine, and reads their screens.
import io
import extra/tui { Frame }
import server/scenarios { HostProcess, main_host, read_file_bytes, start_command, wait, write_file }
import ../fold { Setting }
import ../game { Folding, Progress }
import ./machine
import ../main
import ../pattern { Part }
import ./player { down, escape, go_to, pin_front_yoke, right }
import ../save { Save }
import ./screens

pub fn on_a_machine(scene: fn()) {
  scenarios.run(main.main, autostart: false, settings: ["XDG_STATE_HOME=state"], scene)
}

// Keeps the save folder locked, as another window does while it saves.
pub fn while_busy(scene: fn()) {
  main_host().run_function(() => {
    io.make_folders("state/unraveled-sweater") catch e { panic("{e}") }
    _lock = io.lock("state/unraveled-sweater/") catch e { panic("{e}") }
    scene()
  })
}

pub fn names_in_folder() -> List<Text> {
  var names = List<Text>()
  main_host().run_function(() => { names = io.list_names("state/unraveled-sweater") })
  names
}

pub fn write_save(seed: u32, pins: [Part], setting: Setting) {
  progress = Progress { pins, folding: Folding { setting, is_turned: false } }
  write_file(machine.save_path(seed), Save { seed, serial: 1, progress }.encode())
}

pub fn saved_progress(seed: u32) -> Progress {
  contents = read_file_bytes(machine.save_path(seed)) else panic("the save has gone")
  (save.decode(seed, contents) else panic("the save is damaged")).progress
}

// Damages seed 1's save, and returns what's left of it.
pub fn cut_save_short() -> List<u8> {
  whole = read_file_bytes(machine.save_path(1)) else panic("it wasn't saved")
  write_file(machine.save_path(1), whole[..20])
  copy whole[..20]
}

pub data Window { process: HostProcess }

pub fn open(arguments: Str) -> Window {
  window = Window { process: start_command(arguments, has_terminal: true) }
  wait(1s)
  window
}

// Opens a sweater that has to be new, and closes its help.
pub fn begin(seed: u32) -> Window {
  window = open("--seed {seed}")
  window.check_shows(["How to play", "seed {seed} ", "0 of 7 pinned"])
  window.press("\r")
  window
}

// Begins seed 1, and pins its front yoke.
pub fn with_a_pin() -> Window {
  window = begin(1)
  window.press(pin_front_yoke)
  window
}

// Begins seed 1, and widens it to 26, which isn't saved yet.
pub fn widened() -> Window {
  window = begin(1)
  window.press("++")
  window
}

// Opens seed 1 with its front yoke pinned. Typing the way there would slow every simulated run.
pub fn resumed_at(setting: Setting) -> Window {
  write_save(1, [:front_yoke], setting)
  open("--seed 1")
}

pub fn pin_a_piece_of_seed_2() {
  window = begin(2)
  window.press(go_to(133, 28, 0, 0) + "\r")
  window.quit()
}

pub fn finish_seed_1() {
  window = begin(1)
  for keys in [
    go_to(164, 31, 0, 0),
    go_to(991, 28, 0, 0),
    go_to(1659, 26, 4, 0),
    go_to(2160, 16, 4, 2),
    go_to(3200, 31, 2, 0),
    go_to(4134, 28, 3, 0),
    go_to(5048, 20, 3, 3),
  ] {
    window.press("{keys}\r\t")
  }

  window.quit()
}

// Returns a window that has gone from seed 2 to the finished seed 1.
pub fn switch_sweaters() -> Window {
  pin_a_piece_of_seed_2()
  finish_seed_1()
  window = open("")
  window.press("b")
  expect window.listed() == ["seed 1 finished", "seed 2 1 of 7 pinned"]
  window.press(escape)
  window.press("{right}b")
  expect window.listed() == ["seed 2 1 of 7 pinned", "seed 1 finished"]
  window.press("{down}\r")
  window
}

pub fn Window.press(self, keys: Str) {
  @process.type_text(keys)
  wait(1s)
}

pub fn Window.resize(self, columns: Int, rows: Int) {
  @process.resize(columns, rows)
  wait(1s)
}

// Presses q, which mustn't ask.
pub fn Window.quit(self) {
  @press("q")
  expect @process.exit_code() == 0
}

// A closed terminal shows as a hangup or as the end of the input, whichever is noticed first.
pub table Exit | code: Int {
  q            | 0
  ctrl_c       | 130
  sigterm      | 143
  hangup       | 129
  closed_input | 130
}

pub fn Window.leave_by(self, exit: Exit) {
  match exit {
    :q => @process.type_text("q")
    :ctrl_c => @process.type_text("\x03")
    :sigterm => @process.signal(:term)
    :hangup => @process.signal(:hup)
    :closed_input => @process.close_input()
  }
}

// Waits for it to exit, and returns the lines that it printed once it had put the terminal back.
pub fn Window.last_words(self, exit_code: Int) -> List<Text> {
  expect @process.wait_for_exit(3s) == exit_code
  (_, some(rest)) =
    @process.terminal_output().cut_text("\x1b[?1049l") else panic("the terminal wasn't put back")
  var pane = tui.Pane.new(80, 24, 0)
  _ = pane.push(rest.bytes)
  pane.frame(0).text().lines().filter(line => not line.is_blank()).map(line => "{line.trim_end()}")
}

pub fn Window.frame(self) -> Frame {
  var pane = tui.Pane.new(80, 24, 0)
  _ = pane.push(@process.terminal_output().bytes)
  pane.frame(0)
}

pub fn Window.text(self) -> Text { @frame().text() }

pub fn Window.listed(self) -> List<Text> { screens.listed(@frame()) }

pub fn Window.check_shows(self, texts: [Text]) {
  screen = @text()
  for text in texts { expect screen.contains(text) }
}

pub fn Window.check_setting(self, start: Int, width: Int, ribbing: Int, taper: Int) {
  @check_shows([
    "Start    {start.with_commas()} of",
    "Width    {width} stitches",
    if ribbing == 0 { "Ribbing  none" } else { "Ribbing  {ribbing} row" },
    if taper == 0 { "Taper    none" } else { "Taper    every {taper} row" },
  ])
}
