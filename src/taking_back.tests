// Steps that are taken back with u, in the real main.
import sim
import server/scenarios
import ./helpers/player { down, end, escape, go_to, home, page_down, right, up }
import ./helpers/windows { Window, begin, on_a_machine, open }

with scenarios

// Presses u, which has to say so and change nothing else on the screen.
fn check_no_step_is_left(window: Window) {
  before = window.frame().runs()
  window.press("u")
  expect window.text().lines()[22] == "Nothing to take back."
  expect window.frame().runs()[..22] == before[..22]
}

test "u brings back a folding that Home, End or 0 threw away" {
  on_a_machine(() => {
    window = begin(1)
    window.press(go_to(2160, 16, 4, 2))
    before = window.frame().runs()
    for (key, start, ribbing, taper) in [(home, 0, 4, 2), (end, 5816, 4, 2), ("0", 2160, 0, 0)] {
      window.press(key)
      window.check_setting(start, 16, ribbing, taper)
      window.press("u")
      window.check_setting(2160, 16, 4, 2)
      window.check_shows(["Hint     62%"])
      expect window.frame().runs() == before
    }
  })
}

test "steps are taken back latest first, and u isn't one of them" {
  on_a_machine(() => {
    window = begin(1)
    window.press("{up}+rt{right}")
    window.check_setting(25, 25, 1, 1)
    for (key, start, width, ribbing, taper) in [
      ("u", 24, 25, 1, 1),
      ("u", 24, 25, 1, 0),
      ("-", 24, 24, 1, 0),
      ("u", 24, 25, 1, 0),
      ("u", 24, 25, 0, 0),
      ("u", 24, 24, 0, 0),
      ("u", 0, 24, 0, 0),
    ] {
      window.press(key)
      window.check_setting(start, width, ribbing, taper)
    }

    check_no_step_is_left(window)
  })
}

test "a scroll that's cut short is one step, and a key that changes nothing is none" {
  on_a_machine(() => {
    window = begin(1)
    window.press(go_to(100, 31, 0, 0))
    before = window.frame().runs()
    window.press("{page_down}{down}RT0")
    window.check_setting(7, 31, 0, 0)
    window.press("u")
    window.check_setting(100, 31, 0, 0)
    expect window.frame().runs() == before
  })
}

test "u does nothing on the sweater, in the basket or in the help, which keep the steps" {
  on_a_machine(() => {
    window = begin(1)
    window.press(go_to(164, 31, 0, 0) + up)
    for (there, back) in [("\t", "\t"), ("b", escape), ("?", escape)] {
      window.press(there)
      before = window.frame().runs()
      window.press("u")
      expect window.frame().runs() == before
      window.press(back)
    }

    window.check_setting(195, 31, 0, 0)
    window.press("\r")
    window.check_shows(["Nearly! It begins 1 row lower."])
    window.press("u")
    window.check_setting(164, 31, 0, 0)
    expect window.text().lines()[22] == ""
  })
}

test "5,000 steps can all be taken back, and leave nothing to save" {
  set_time_limit(120s)  // The view runs after each of 10,000 keys.

  // So many simulated delays would time out an arrow whose bytes are split between two reads.
  sim.set_max_delay(0ms)
  on_a_machine(() => {
    window = begin(1)
    window.press(right.repeat(5000))
    window.check_setting(5000, 24, 0, 0)
    window.press("u".repeat(4999))
    window.check_setting(1, 24, 0, 0)
    window.press("u")
    window.check_setting(0, 24, 0, 0)
    check_no_step_is_left(window)
    window.quit()

    again = begin(1)
    again.press("b")
    again.check_shows(["Your basket is empty."])
  })
}

test "a folding that u reached is saved, and the steps aren't" {
  on_a_machine(() => {
    first = begin(2)
    first.press(right.repeat(3) + "u")
    first.quit()

    again = open("")
    again.check_shows(["seed 2 "])
    again.check_setting(2, 24, 0, 0)
    check_no_step_is_left(again)
  })
}

test "resuming a sweater forgets the steps, as does unraveling the open one" {
  on_a_machine(() => {
    first = begin(1)
    first.press(right)
    first.quit()

    window = begin(2)
    window.press("{end}{home}+b{down}\r")
    window.check_shows(["seed 1 "])
    window.check_setting(1, 24, 0, 0)
    check_no_step_is_left(window)

    window.press("{right}bxy{escape}")
    window.check_shows(["seed 1 "])
    window.check_setting(0, 24, 0, 0)
    check_no_step_is_left(window)
  })
}

test "a window that's too small for a while keeps the folding and the steps" {
  on_a_machine(() => {
    window = begin(1)
    window.press(go_to(164, 31, 0, 0))
    before = window.frame().runs()
    window.resize(79, 24)
    window.check_shows(["The window is too small. It needs 80 columns and 24 rows."])
    window.resize(80, 24)
    expect window.frame().runs() == before
    window.press("u")
    window.check_setting(163, 31, 0, 0)
  })
}
