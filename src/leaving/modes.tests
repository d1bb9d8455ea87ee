// Every mode that the game sets on the terminal is undone by leaving, and by Ctrl-Z.
import server/scenarios { wait }
import ../helpers/machine
import ../helpers/windows { Exit, Window, on_a_machine, open, widened }

with scenarios

// Each is a private mode's number, and its usual state, which is h for on or l for off.
table Mode         | number: Int | usual: Str {
  cursor           | 25          | "h"
  mouse_clicks     | 1000        | "l"
  mouse_drags      | 1002        | "l"
  mouse_encoding   | 1006        | "l"
  alternate_screen | 1049        | "l"
  bracketed_paste  | 2004        | "l"
}

fn unusual_modes(window: Window) -> List<Mode> {
  output = window.process.terminal_output()
  Mode.all.filter(mode => {
    latest = output.split_text("\x1b[?{mode.number}").last() else panic("there's no output")
    not latest.starts_with(mode.usual)
  })
}

test "however I leave, the cursor is shown and the mouse is off" {
  on_a_machine(() => {
    window = widened()
    expect unusual_modes(window) == Mode.all
    exit = each(Exit.all)
    window.leave_by(exit)
    expect window.process.wait_for_exit(1s) == exit.code and unusual_modes(window) == []
  })
}

test "Ctrl-Z gives the terminal back without saving, and fg finds the screen and the steps" {
  on_a_machine(() => {
    window = widened()
    before = window.frame().runs()
    window.press("\x1a")
    expect unusual_modes(window) == [] and scenarios.read_file(machine.save_path(1)) is none

    window.process.signal(:cont)
    wait(1s)
    expect unusual_modes(window) == Mode.all and window.frame().runs() == before
    window.press("u")
    window.check_setting(0, 25, 0, 0)
    window.quit()
    open("--seed 1").check_setting(0, 25, 0, 0)
  })
}
