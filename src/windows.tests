// Runs the real main in windows that share a simulated machine, and reads their screens.
import extra/tui { Frame }
import server/scenarios { HostProcess, start_command, wait }
import ./fold { Setting, Shape }
import ./main
import ./player { keys_for }
import ./screens

pub fn on_a_machine(scene: fn()) {
  scenarios.run(main.main, autostart: false, settings: ["XDG_STATE_HOME=state"], scene)
}

// The keys that lead to this setting.
pub fn go_to(start: Size, width: fold.Width, ribbing: fold.Ribbing, taper: fold.Taper) -> Text {
  keys_for(Setting { start, shape: Shape { width, ribbing, taper } })
}

pub data Window { process: HostProcess }

pub fn open(arguments: Str) -> Window {
  window = Window { process: start_command(arguments, has_terminal: true) }
  wait(1s)
  window
}

// Opens a sweater that has to be new, and closes its help.
pub fn begin(seed: u32) -> Window {
  window = open("--seed {seed}")
  window.check_shows(["How to play", "seed {seed} ", "0 of 7 pinned"])
  window.press("\r")
  window
}

pub fn Window.press(self, keys: Str) {
  @process.type_text(keys)
  wait(1s)
}

// Presses q, which mustn't ask.
pub fn Window.quit(self) {
  @press("q")
  expect @process.exit_code() == 0
}

pub fn Window.frame(self) -> Frame {
  var pane = tui.Pane.new(80, 24, 0)
  _ = pane.push(@process.terminal_output().bytes)
  pane.frame(0)
}

pub fn Window.text(self) -> Text { @frame().text() }

pub fn Window.listed(self) -> List<Text> { screens.listed(@frame()) }

pub fn Window.check_shows(self, texts: [Text]) {
  screen = @text()
  for text in texts { expect screen.contains(text) }
}

pub fn Window.check_setting(self, start: Int, width: Int, ribbing: Int, taper: Int) {
  @check_shows([
    "Start    {start.with_commas()} of",
    "Width    {width} stitches",
    if ribbing == 0 { "Ribbing  none" } else { "Ribbing  {ribbing} row" },
    if taper == 0 { "Taper    none" } else { "Taper    every {taper} row" },
  ])
}
