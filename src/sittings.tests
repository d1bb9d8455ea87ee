// Sweaters that are put down and picked up again, on a terminal with 16 colors.
import random
import server/scenarios { becomes_true, read_file_bytes, remove_file, write_file }
import ./helpers/machine { save_path }
import ./helpers/player { down, escape, go_to, pin_front_body, pin_front_yoke, right, up }
import ./helpers/windows { begin, on_a_machine, open, with_a_pin }

with scenarios

test "a sweater comes back as it was left" {
  on_a_machine(() => {
    first = begin(1)
    first.press("{pin_front_yoke}\t{up}")
    left_showing = first.frame().runs()
    first.quit()

    again = open("")
    again.check_shows(["seed 1 ", "1 of 7 pinned", "Welcome back."])
    again.check_setting(722, 31, 0, 0)
    expect again.frame().runs()[..22] == left_showing[..22]

    again.press(pin_front_yoke)
    again.check_shows(["You've already pinned the front yoke."])
    again.press(go_to(195, 31, 0, 0) + "\r")
    again.check_shows(["No piece looks like that."])
  })
}

test "a pin outlasts a kill or a power cut as soon as it's announced, on a slow disk" {
  on_a_machine(() => {
    first = begin(1)
    scenarios.set_disk_fault(:slow(1s))
    first.process.type_text(pin_front_body)
    expect becomes_true(1m, () => first.text().contains("That's the front body!"))
    if each(true, false) { first.process.signal(:kill) } else { scenarios.power_loss() }
    scenarios.set_disk_fault(:ok)

    again = open("--seed 1")
    again.check_shows(["1 of 7 pinned"])
    again.check_setting(3851, 31, 0, 0)
  })
}

test "two windows' pins are both kept, with the later folding" {
  on_a_machine(() => {
    (first, second) = (begin(1), begin(1))
    first.press(pin_front_yoke)
    second.press(pin_front_body)
    second.quit()
    first.press("\t{right}")
    first.quit()

    again = open("--seed 1")
    again.check_shows(["2 of 7 pinned"])
    again.check_setting(692, 31, 0, 0)
  })
}

test "play goes on while nothing can be saved, and the next save makes up for it" {
  on_a_machine(() => {
    write_file("state", "an ordinary file")
    window = with_a_pin()
    window.check_shows(["That's the front yoke!", "not saved  1 of 7 pinned"])
    window.press("q")
    window.check_shows(["Your pins won't be kept."])
    window.press("n")

    remove_file("state")
    scenarios.main_host().edit_disk(disk => disk.folders["state"] = true)
    window.press("\t{pin_front_body}")
    expect not window.text().contains("not saved")
    window.quit()
    open("--seed 1").check_shows(["2 of 7 pinned"])
  })
}

test "--new begins another sweater, as do no options with an empty basket" {
  on_a_machine(() => {
    open("").check_shows(["How to play"])
    first = begin(2)
    first.press("+")
    first.quit()
    screen = open("--new").text()
    expect screen.contains("How to play") and not screen.contains("seed 2 ")
  })
}

fn pin_a_piece_of_seed_2() {
  window = begin(2)
  window.press(go_to(133, 28, 0, 0) + "\r")
  window.quit()
}

fn finish_seed_1() {
  window = begin(1)
  for keys in [
    go_to(164, 31, 0, 0),
    go_to(991, 28, 0, 0),
    go_to(1659, 26, 4, 0),
    go_to(2160, 16, 4, 2),
    go_to(3200, 31, 2, 0),
    go_to(4134, 28, 3, 0),
    go_to(5048, 20, 3, 3),
  ] {
    window.press("{keys}\r\t")
  }

  window.quit()
}

test "a finished sweater is resumed only by its seed, and opens on its front" {
  on_a_machine(() => {
    pin_a_piece_of_seed_2()
    finish_seed_1()
    unfinished = open("")
    unfinished.check_shows(["seed 2 "])
    unfinished.check_setting(609, 28, 0, 0)
    open("--seed 1").check_shows(["The front", "7 of 7 pinned", "Welcome back."])
  })
}

test "a damaged save is passed over, and set aside when its seed is asked for" {
  on_a_machine(() => {
    pin_a_piece_of_seed_2()
    with_a_pin().quit()

    whole = read_file_bytes(save_path(1)) else panic("it wasn't saved")
    var rng = random.new(1)
    damaged: List<u8> = each(copy whole[..whole.size / 2], [], whole.map(_ => u8(rng.below(256))))
    write_file(save_path(1), damaged)
    other = open("")
    other.check_shows(["seed 2 ", "1 of 7 pinned"])
    other.press("b")
    expect other.listed() == ["seed 2 1 of 7 pinned"]

    afresh = begin(1)
    afresh.check_shows(["That save was damaged, and has been set aside."])
    afresh.press(pin_front_yoke)
    afresh.quit()
    open("").check_shows(["seed 1 ", "1 of 7 pinned", "Welcome back."])
    expect read_file_bytes("{machine.folder}/seed-1.damaged-1") == damaged
  })
}

// Returns a window that has gone from seed 2 to the finished seed 1.
fn switch_sweaters() -> windows.Window {
  pin_a_piece_of_seed_2()
  finish_seed_1()
  window = open("")
  window.press("b")
  expect window.listed() == ["seed 1 finished", "seed 2 1 of 7 pinned"]
  window.press(escape)
  window.press("{right}b")
  expect window.listed() == ["seed 2 1 of 7 pinned", "seed 1 finished"]
  window.press("{down}\r")
  window
}

test "Enter in the basket resumes the selected sweater" {
  on_a_machine(() => {
    window = switch_sweaters()
    window.check_shows(["seed 1 ", "The front", "7 of 7 pinned", "Welcome back."])
    expect window.frame().runs() == open("--seed 1").frame().runs()
    open("--seed 2").check_setting(610, 28, 0, 0)
  })
}

test "unraveling the open sweater starts it afresh, and leaves the other alone" {
  on_a_machine(() => {
    window = switch_sweaters()
    window.press("b{down}")
    before = window.frame().runs()
    window.press("x")
    window.check_shows(["Unravel seed 1 again?"])
    window.press(each("n", escape))
    expect window.frame().runs() == before and read_file_bytes(save_path(1)) is not none

    window.press("xy")
    expect window.listed() == ["seed 2 1 of 7 pinned"]
    window.press(escape)
    window.check_shows(["seed 1 ", "0 of 7 pinned"])
    window.check_setting(0, 24, 0, 0)
    afresh = window.frame().runs()
    window.quit()
    expect begin(1).frame().runs() == afresh
  })
}
