// Which sweater opens, at the start or from the basket, and how it comes back.
import file_details
import io
import random
import server/scenarios { main_host, read_file_bytes, write_file }
import ./helpers/machine { save_path }
import ./helpers/player { go_to, pin_front_yoke, up }
import ./helpers/windows {
  begin, finish_seed_1, names_in_folder, on_a_machine, open, pin_a_piece_of_seed_2, switch_sweaters,
  with_a_pin,
}

with scenarios

test "a sweater comes back as it was left" {
  on_a_machine(() => {
    first = begin(1)
    first.press("{pin_front_yoke}\t{up}")
    left_showing = first.frame().runs()
    first.quit()

    again = open("")
    again.check_shows(["seed 1 ", "1 of 7 pinned", "Welcome back."])
    again.check_setting(722, 31, 0, 0)
    expect again.frame().runs()[..22] == left_showing[..22]

    again.press(pin_front_yoke)
    again.check_shows(["You've already pinned the front yoke."])
    again.press(go_to(195, 31, 0, 0) + "\r")
    again.check_shows(["No piece looks like that."])
  })
}

test "--new begins another sweater, as do no options with an empty basket" {
  on_a_machine(() => {
    open("").check_shows(["How to play"])
    first = begin(2)
    first.press("+")
    first.quit()
    screen = open("--new").text()
    expect screen.contains("How to play") and not screen.contains("seed 2 ")
  })
}

test "a finished sweater is resumed only by its seed, and opens on its front" {
  on_a_machine(() => {
    pin_a_piece_of_seed_2()
    finish_seed_1()
    unfinished = open("")
    unfinished.check_shows(["seed 2 "])
    unfinished.check_setting(609, 28, 0, 0)
    open("--seed 1").check_shows(["The front", "7 of 7 pinned", "Welcome back."])
  })
}

test "a damaged save is passed over, and set aside when its seed is asked for" {
  on_a_machine(() => {
    pin_a_piece_of_seed_2()
    with_a_pin().quit()

    whole = read_file_bytes(save_path(1)) else panic("it wasn't saved")
    var rng = random.new(1)
    damaged: List<u8> = each(copy whole[..whole.size / 2], [], whole.map(_ => u8(rng.below(256))))
    write_file(save_path(1), damaged)
    other = open("")
    other.check_shows(["seed 2 ", "1 of 7 pinned"])
    other.press("b")
    expect other.listed() == ["seed 2 1 of 7 pinned"]

    afresh = begin(1)
    afresh.check_shows(["That save was damaged, and has been set aside."])
    afresh.press(pin_front_yoke)
    afresh.quit()
    open("").check_shows(["seed 1 ", "1 of 7 pinned", "Welcome back."])
    expect read_file_bytes("{machine.folder}/seed-1.damaged-1") == damaged
  })
}

test "Enter in the basket resumes the selected sweater" {
  on_a_machine(() => {
    window = switch_sweaters()
    window.check_shows(["seed 1 ", "The front", "7 of 7 pinned", "Welcome back."])
    expect window.frame().runs() == open("--seed 1").frame().runs()
    open("--seed 2").check_setting(610, 28, 0, 0)
  })
}

test "a symbolic link in a save's place is set aside, and what it points to is left alone" {
  on_a_machine(() => {
    with_a_pin().quit()
    whole = read_file_bytes(save_path(1)) else panic("it wasn't saved")
    main_host().run_function(() => {
      io.rename("state/unraveled-sweater/seed-1.json", "moved.json")
      file_details.make_symlink("../../moved.json", "state/unraveled-sweater/seed-1.json")
    })

    begin(1).check_shows(["That save was damaged, and has been set aside."])
    expect names_in_folder() == ["seed-1.damaged-1"] and read_file_bytes("moved.json") == whole
    main_host().run_function(() => {
      target = file_details.link_target("state/unraveled-sweater/seed-1.damaged-1")
      expect target == "../../moved.json".bytes
    })
  })
}
