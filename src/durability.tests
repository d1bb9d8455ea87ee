// Saves last, whatever fails and whatever other windows do meanwhile.
import server/scenarios { becomes_true, power_loss, read_file, remove_file, wait, write_file }
import ./fold { Setting, Shape }
import ./helpers/machine { save_path }
import ./helpers/player { pin_front_body, pin_front_yoke, right, up }
import ./helpers/windows {
  Window, begin, cut_save_short, on_a_machine, open, resumed_at, saved_progress, with_a_pin,
}
import ./pattern { Part }

with scenarios

fn was_seen_saved(window: Window, part: Part) -> Bool {
  screen = window.text()
  screen.contains("That's the {part.title}!") and not screen.contains("not saved")
}

test "no pin that was seen is lost, when two windows pin at once and anything fails" {
  set_time_limit(120s)
  on_a_machine(() => {
    first = resumed_at(Setting { start: 1659, shape: Shape { width: 26, ribbing: 4 } })
    second = resumed_at(Setting { start: 3200, shape: Shape { width: 31, ribbing: 2 } })
    simulate(() => {
      first.process.type_text("\r")
      second.process.type_text("\r")
      wait(5s)
    })

    power_loss()
    pins = saved_progress(1).pins
    expect pins.has(:front_yoke) and pins.all(part => part is :front_yoke | :collar | :front_body)
    if was_seen_saved(first, :collar) { expect pins.has(:collar) }
    if was_seen_saved(second, :front_body) { expect pins.has(:front_body) }
  })
}

test "saves keep their order when the clock is set back" {
  on_a_machine(() => {
    for seed in [2, 1, 3] {
      begin(u32(seed)).press("+q")
      scenarios.move_clock(-24h)
    }

    window = open("")
    window.press("b")
    expect window.listed() == [3, 1, 2].map(seed => "seed {seed} 0 of 7 pinned")
  })
}

test "a pin outlasts a kill or a power cut as soon as it's announced, on a slow disk" {
  on_a_machine(() => {
    first = begin(1)
    scenarios.set_disk_fault(:slow(1s))
    first.process.type_text(pin_front_body)
    expect becomes_true(1m, () => first.text().contains("That's the front body!"))
    if each(true, false) { first.process.signal(:kill) } else { scenarios.power_loss() }
    scenarios.set_disk_fault(:ok)

    again = open("--seed 1")
    again.check_shows(["1 of 7 pinned"])
    again.check_setting(3851, 31, 0, 0)
  })
}

test "two windows' pins are both kept, with the later folding" {
  on_a_machine(() => {
    (first, second) = (begin(1), begin(1))
    first.press(pin_front_yoke)
    second.press(pin_front_body)
    second.quit()
    first.press("\t{right}")
    first.quit()

    again = open("--seed 1")
    again.check_shows(["2 of 7 pinned"])
    again.check_setting(692, 31, 0, 0)
  })
}

test "play goes on while nothing can be saved, and the next save makes up for it" {
  on_a_machine(() => {
    write_file("state", "an ordinary file")
    window = with_a_pin()
    window.check_shows(["That's the front yoke!", "not saved  1 of 7 pinned"])
    window.press("q")
    window.check_shows(["Your pins won't be kept."])
    window.press("n")

    remove_file("state")
    scenarios.main_host().edit_disk(disk => disk.folders["state"] = true)
    window.press("\t{pin_front_body}")
    expect not window.text().contains("not saved")
    window.quit()
    open("--seed 1").check_shows(["2 of 7 pinned"])
  })
}

test "the basket writes it again too, whether this window saved it or resumed it" {
  on_a_machine(() => {
    first = with_a_pin()
    window = if each(true, false) { first } else { open("") }
    _ = cut_save_short()
    window.press("b")
    expect window.listed() == ["seed 1 1 of 7 pinned"]
  })
}

test "a first pin is saved as exactly this text" {
  on_a_machine(() => {
    window = begin(1)
    window.press("+".repeat(7) + up.repeat(5) + right.repeat(9))
    window.check_setting(164, 31, 0, 0)
    window.check_shows(["Hint     63%"])
    window.press("\r")
    window.check_shows(["That's the front yoke!"])
    expect read_file(save_path(1))
      == `{"seed":1,"serial":1,"progress":{"pins":["front_yoke"],`
        + `"setting":{"start":691,"shape":{"width":31,"ribbing":0,"taper":0}},"is_turned":true}}`
  })
}
