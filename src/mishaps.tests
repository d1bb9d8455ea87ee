// What has to hold of saves whatever fails, and whatever other windows do meanwhile.
import server/scenarios { power_loss, wait }
import ./pattern { Part }
import ./helpers/windows { Window, begin, on_a_machine, open, resumed_at, saved_progress }
import ./fold { Setting, Shape }

with scenarios

fn was_seen_saved(window: Window, part: Part) -> Bool {
  screen = window.text()
  screen.contains("That's the {part.title}!") and not screen.contains("not saved")
}

test "no pin that was seen is lost, when two windows pin at once and anything fails" {
  set_time_limit(120s)
  on_a_machine(() => {
    first = resumed_at(Setting { start: 1659, shape: Shape { width: 26, ribbing: 4 } })
    second = resumed_at(Setting { start: 3200, shape: Shape { width: 31, ribbing: 2 } })
    simulate(() => {
      first.process.type_text("\r")
      second.process.type_text("\r")
      wait(5s)
    })

    power_loss()
    pins = saved_progress(1).pins
    expect pins.has(:front_yoke) and pins.all(part => part is :front_yoke | :collar | :front_body)
    if was_seen_saved(first, :collar) { expect pins.has(:collar) }
    if was_seen_saved(second, :front_body) { expect pins.has(:front_body) }
  })
}

test "saves keep their order when the clock is set back" {
  on_a_machine(() => {
    for seed in [2, 1, 3] {
      begin(u32(seed)).press("+q")
      scenarios.move_clock(-24h)
    }

    window = open("")
    window.press("b")
    expect window.listed() == [3, 1, 2].map(seed => "seed {seed} 0 of 7 pinned")
  })
}

test "an unraveling outlasts a power cut" {
  on_a_machine(() => {
    window = resumed_at(Setting { start: 691, shape: Shape { width: 31 } })
    window.press("+bxy")
    window.check_shows(["Your basket is empty."])
    power_loss()
    open("--seed 1").check_shows(["0 of 7 pinned"])
  })
}
