// What's kept by each way of leaving, even if something goes wrong meanwhile.
import server/scenarios { read_file_bytes, wait }
import ../fold { Setting, Shape }
import ../helpers/machine { save_path }
import ../helpers/player { down, go_to, right }
import ../helpers/windows {
  Exit, Window, begin, cut_save_short, names_in_folder, on_a_machine, open, resumed_at,
  saved_progress, while_busy, widened, with_a_pin, write_save,
}

with scenarios

test "the folding is saved however the game is interrupted" {
  on_a_machine(() => {
    first = begin(2)
    first.press(go_to(500, 20, 3, 2))
    exit: Exit = each(:ctrl_c, :sigterm, :hangup, :closed_input)
    first.leave_by(exit)
    expect first.process.wait_for_exit(1s) == exit.code
    begin(7).quit()
    again = open("")
    again.check_shows(["seed 2 "])
    again.check_setting(500, 20, 3, 2)
    again.press("b")
    expect again.listed() == ["seed 2 0 of 7 pinned"]
  })
}

test "SIGTERM in the middle of a slow save doesn't lose the pin" {
  on_a_machine(() => {
    window = resumed_at(Setting { start: 1659, shape: Shape { width: 26, ribbing: 4 } })
    scenarios.set_disk_fault(:slow(200ms))
    window.process.type_text("\r")
    wait(100ms + 200ms * each(0..4))
    window.process.signal(:term)
    expect window.process.wait_for_exit(10s) == 143
      and saved_progress(1).pins == [:front_yoke, :collar]
  })
}

fn check_pin_comes_back() {
  again = open("")
  again.check_shows(["Welcome back.", "seed 1 ", "1 of 7 pinned"])
  again.check_setting(691, 31, 0, 0)
}

test "a save that's damaged during play is written again on leaving" {
  on_a_machine(() => {
    window = with_a_pin()
    damaged = cut_save_short()
    exit = each(Exit.all)
    window.leave_by(exit)
    expect window.last_words(exit.code) == []
    check_pin_comes_back()
    expect read_file_bytes("{machine.folder}/seed-1.damaged-1") == damaged
  })
}

fn decline_to_quit(window: Window) {
  window.press("q")
  wait(2s)
  window.check_shows(["not saved", "Leave the sweater unfinished?"])
  window.press("n")
}

test "q asks first if a damaged save can't be written again, and the next q makes up for it" {
  on_a_machine(() => {
    window = with_a_pin()
    _ = cut_save_short()
    if each(true, false) {
      while_busy(() => decline_to_quit(window))
    } else {
      // The damaged save can be set aside, so the next q finds none.
      scenarios.set_disk_fault(:full)
      decline_to_quit(window)
      scenarios.set_disk_fault(:ok)
    }

    window.leave_by(:q)
    expect window.last_words(0) == []
    check_pin_comes_back()
  })
}

test "a sweater that's only looked at doesn't replace another window's damaged save" {
  on_a_machine(() => {
    onlooker = begin(1)
    with_a_pin().quit()
    damaged = cut_save_short()
    onlooker.quit()
    expect read_file_bytes(save_path(1)) == damaged
  })
}

test "an unchanged sweater isn't written once another window has unraveled it" {
  on_a_machine(() => {
    window = with_a_pin()
    other = open("")
    other.press("bxy")
    other.quit()
    window.leave_by(:q)
    expect window.last_words(0) == [] and read_file_bytes(save_path(1)) is none
  })
}

test "a damaged save that another window has set aside counts as removed" {
  on_a_machine(() => {
    window = with_a_pin()
    window.press("\t")
    _ = cut_save_short()
    begin(1).quit()
    has_moved = each(false, true)
    if has_moved { window.press(right) }
    window.leave_by(:q)
    expect window.last_words(0) == []
    if has_moved {
      again = open("")
      again.check_shows(["seed 1 ", "1 of 7 pinned"])
      again.check_setting(692, 31, 0, 0)
    } else {
      expect names_in_folder() == ["seed-1.damaged-1"]
    }
  })
}

test "an unchanged sweater whose save is whole keeps its place in the basket" {
  on_a_machine(() => {
    with_a_pin().quit()
    begin(2).press("+q")
    open("--seed 1").quit()
    window = open("")
    window.press("b")
    expect window.listed() == ["seed 2 0 of 7 pinned", "seed 1 1 of 7 pinned"]
  })
}

test "the folding is saved if the terminal closes, or SIGTERM comes, while q waits to save" {
  on_a_machine(() => {
    window = widened()
    exit: Exit = each(:hangup, :sigterm)
    while_busy(() => {
      window.leave_by(:q)
      wait(500ms)
      window.leave_by(exit)
      wait(500ms)
    })

    expect window.last_words(exit.code) == []
    open("--seed 1").check_setting(0, 26, 0, 0)
  })
}

// Each of these saves the sweater.
table Saving   | keys: Str {
  quit         | "q"
  from_help    | "?q"
  ctrl_c       | "\x03"
  basket       | "b"
  resume_same  | "b\r"
  resume_other | "b{down}\r"
}

// Two of these are less than the 2 seconds that a save waits for the folder.
type Millis = Int where 0 <= it <= 900

data Interruption { exit: Exit, after: Millis }

test "no mix of ways to leave, at any moment, loses a pin or the folding" (
  saving: Saving,
  first: Interruption,
  second: Interruption,
  is_disk_slow: Bool,
  is_damaged: Bool,
) {
  set_time_limit(120s)
  on_a_machine(() => {
    write_save(2, [], Setting { start: 0, shape: Shape { width: 20 } })
    window = resumed_at(Setting { start: 691, shape: Shape { width: 31 } })
    window.press(if is_damaged { "+bb" } else { "+" })
    if is_damaged { _ = cut_save_short() }
    if is_disk_slow { scenarios.set_disk_fault(:slow(400ms), optional: true) }
    while_busy(() => {
      window.process.type_text(saving.keys)
      for interruption in [first, second] {
        wait(Duration.from_ms(interruption.after))
        window.leave_by(interruption.exit)
      }
    })

    expect window.process.wait_for_exit(5s) is not none
    progress = saved_progress(1)
    expect progress.pins == [:front_yoke]
    expect progress.folding.setting == Setting { start: 691, shape: Shape { width: 32 } }
  })
}
