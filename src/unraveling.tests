// What's left after a sweater is unraveled, in the real main. basket_view.tests has the failures.
import server/scenarios { power_loss, read_file_bytes }
import ./fold { Setting, Shape }
import ./helpers/machine { save_path }
import ./helpers/player { down, escape }
import ./helpers/windows { begin, on_a_machine, open, resumed_at, switch_sweaters, with_a_pin }

with scenarios

test "unraveling the open sweater starts it afresh, and leaves the other alone" {
  on_a_machine(() => {
    window = switch_sweaters()
    window.press("b{down}")
    before = window.frame().runs()
    window.press("x")
    window.check_shows(["Unravel seed 1 again?"])
    window.press(each("n", escape))
    expect window.frame().runs() == before and read_file_bytes(save_path(1)) is not none

    window.press("xy")
    expect window.listed() == ["seed 2 1 of 7 pinned"]
    window.press(escape)
    window.check_shows(["seed 1 ", "0 of 7 pinned"])
    window.check_setting(0, 24, 0, 0)
    afresh = window.frame().runs()
    window.quit()
    expect begin(1).frame().runs() == afresh
  })
}

test "an unraveling outlasts a power cut" {
  on_a_machine(() => {
    window = resumed_at(Setting { start: 691, shape: Shape { width: 31 } })
    window.press("+bxy")
    window.check_shows(["Your basket is empty."])
    power_loss()
    open("--seed 1").check_shows(["0 of 7 pinned"])
  })
}

fn unravel_seed_1_in_another_window() {
  other = open("--seed 1")
  other.press("bxy")
  other.check_shows(["Your basket is empty."])
  other.quit()
}

test "a window that has an unraveled sweater open keeps its pins, even through its basket" {
  on_a_machine(() => {
    window = with_a_pin()
    window.press("b")
    unravel_seed_1_in_another_window()
    window.press("\r")
    window.check_shows(["How to play"])
    window.press("\r")
    window.check_shows(["1 of 7 pinned"])
    window.check_setting(0, 24, 0, 0)
    window.quit()

    again = open("")
    again.check_shows(["seed 1 ", "1 of 7 pinned", "Welcome back."])
    again.check_setting(0, 24, 0, 0)
  })
}

test "a window that only lists an unraveled sweater begins it afresh" {
  on_a_machine(() => {
    with_a_pin().quit()
    window = begin(2)
    window.press("b")
    expect window.listed() == ["seed 1 1 of 7 pinned"]
    unravel_seed_1_in_another_window()
    window.press("\r")
    window.check_shows(["How to play", "seed 1 ", "0 of 7 pinned"])
  })
}
