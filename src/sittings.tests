// Sweaters that are put down and picked up again, on a terminal with 16 colors.
import server/scenarios { becomes_true, remove_file, write_file }
import ./player { right, up }
import ./windows { begin, go_to, on_a_machine, open }

with scenarios

// These are seed 1's.
const pin_front_yoke = go_to(164, 31, 0, 0) + "\r"
const pin_front_body = go_to(3200, 31, 2, 0) + "\r"

test "a sweater comes back as it was left" {
  on_a_machine(() => {
    first = begin(1)
    first.press("{pin_front_yoke}\t{up}")
    left_showing = first.frame().runs()
    first.quit()

    again = open("--seed 1")
    again.check_shows(["seed 1 ", "1 of 7 pinned", "Welcome back."])
    again.check_setting(722, 31, 0, 0)
    expect again.frame().runs()[..22] == left_showing[..22]

    again.press(pin_front_yoke)
    again.check_shows(["You've already pinned the front yoke."])
    again.press(go_to(195, 31, 0, 0) + "\r")
    again.check_shows(["No piece looks like that."])
  })
}

test "a pin outlasts a kill or a power cut as soon as it's announced, on a slow disk" {
  on_a_machine(() => {
    first = begin(1)
    scenarios.set_disk_fault(:slow(1s))
    first.process.type_text(pin_front_body)
    expect becomes_true(1m, () => first.text().contains("That's the front body!"))
    if each(true, false) { first.process.signal(:kill) } else { scenarios.power_loss() }
    scenarios.set_disk_fault(:ok)

    again = open("--seed 1")
    again.check_shows(["1 of 7 pinned"])
    again.check_setting(3851, 31, 0, 0)
  })
}

type Interruption = ctrl_c | sigterm | hangup | closed_input

test "the folding is saved however the game is interrupted" {
  on_a_machine(() => {
    first = begin(2)
    first.press(go_to(500, 20, 3, 2))
    exit_code = match each(Interruption.all) {
      :ctrl_c => {
        first.press("\x03")
        130
      }
      :sigterm => {
        first.process.signal(:term)
        143
      }
      :hangup => {
        first.process.signal(:hup)
        129
      }
      :closed_input => {
        first.process.close_input()
        130
      }
    }

    expect first.process.wait_for_exit(1s) == exit_code
    open("--seed 2").check_setting(500, 20, 3, 2)
  })
}

test "two windows' pins are both kept, with the later folding" {
  on_a_machine(() => {
    (first, second) = (begin(1), begin(1))
    first.press(pin_front_yoke)
    second.press(pin_front_body)
    second.quit()
    first.press("\t{right}")
    first.quit()

    again = open("--seed 1")
    again.check_shows(["2 of 7 pinned"])
    again.check_setting(692, 31, 0, 0)
  })
}

test "play goes on while nothing can be saved, and the next save makes up for it" {
  on_a_machine(() => {
    write_file("state", "an ordinary file")
    window = begin(1)
    window.press(pin_front_yoke)
    window.check_shows(["That's the front yoke!", "not saved  1 of 7 pinned"])
    window.press("q")
    window.check_shows(["Your pins won't be kept."])
    window.press("n")

    remove_file("state")
    scenarios.main_host().edit_disk(disk => disk.folders["state"] = true)
    window.press("\t{pin_front_body}")
    expect not window.text().contains("not saved")
    window.quit()
    open("--seed 1").check_shows(["2 of 7 pinned"])
  })
}
