// What's kept, and what the player is told, when something goes wrong as they leave.
import server/scenarios { read_file_bytes, wait, write_file }
import ./fold { Setting, Shape }
import ./helpers/machine { save_path }
import ./helpers/player { down, escape, go_to }
import ./helpers/windows {
  Exit, Window, begin, on_a_machine, open, resumed_at, saved_progress, while_busy, with_a_pin,
  write_save,
}

with scenarios

fn check_pin_comes_back() {
  again = open("")
  again.check_shows(["Welcome back.", "seed 1 ", "1 of 7 pinned"])
  again.check_setting(691, 31, 0, 0)
}

// Returns what's left of it.
fn cut_save_short() -> List<u8> {
  whole = read_file_bytes(save_path(1)) else panic("it wasn't saved")
  write_file(save_path(1), whole[..20])
  copy whole[..20]
}

test "a save that's damaged during play is written again on leaving" {
  on_a_machine(() => {
    window = with_a_pin()
    damaged = cut_save_short()
    exit = each(Exit.all)
    window.leave_by(exit)
    expect window.last_words(exit.code) == []
    check_pin_comes_back()
    expect read_file_bytes("{machine.folder}/seed-1.damaged-1") == damaged
  })
}

test "the basket writes it again too, whether this window saved it or resumed it" {
  on_a_machine(() => {
    first = with_a_pin()
    window = if each(true, false) { first } else { open("") }
    _ = cut_save_short()
    window.press("b")
    expect window.listed() == ["seed 1 1 of 7 pinned"]
  })
}

fn decline_to_quit(window: Window) {
  window.press("q")
  wait(2s)
  window.check_shows(["not saved", "Leave the sweater unfinished?"])
  window.press("n")
}

test "q asks first if a damaged save can't be written again, and the next q makes up for it" {
  on_a_machine(() => {
    window = with_a_pin()
    _ = cut_save_short()
    if each(true, false) {
      while_busy(() => decline_to_quit(window))
    } else {
      // The damaged save can be set aside, so the next q finds none.
      scenarios.set_disk_fault(:full)
      decline_to_quit(window)
      scenarios.set_disk_fault(:ok)
    }

    window.leave_by(:q)
    expect window.last_words(0) == []
    check_pin_comes_back()
  })
}

test "a sweater that's only looked at doesn't replace another window's damaged save" {
  on_a_machine(() => {
    onlooker = begin(1)
    with_a_pin().quit()
    damaged = cut_save_short()
    onlooker.quit()
    expect read_file_bytes(save_path(1)) == damaged
  })
}

test "an unchanged sweater isn't written once another window has unraveled it" {
  on_a_machine(() => {
    window = with_a_pin()
    other = open("")
    other.press("bxy")
    other.quit()
    window.leave_by(:q)
    expect window.last_words(0) == [] and read_file_bytes(save_path(1)) is none
  })
}

test "an unchanged sweater whose save is whole keeps its place in the basket" {
  on_a_machine(() => {
    with_a_pin().quit()
    begin(2).press("+q")
    open("--seed 1").quit()
    window = open("")
    window.press("b")
    expect window.listed() == ["seed 2 0 of 7 pinned", "seed 1 1 of 7 pinned"]
  })
}

fn widened() -> Window {
  window = begin(1)
  window.press("++")
  window
}

test "the folding is saved if the terminal closes, or SIGTERM comes, while q waits to save" {
  on_a_machine(() => {
    window = widened()
    exit: Exit = each(:hangup, :sigterm)
    while_busy(() => {
      window.leave_by(:q)
      wait(500ms)
      window.leave_by(exit)
      wait(500ms)
    })

    expect window.last_words(exit.code) == []
    open("--seed 1").check_setting(0, 26, 0, 0)
  })
}

// Each of these saves the sweater.
table Saving   | keys: Str {
  quit         | "q"
  from_help    | "?q"
  ctrl_c       | "\x03"
  basket       | "b"
  resume_same  | "b\r"
  resume_other | "b{down}\r"
}

// Two of these are less than the 2 seconds that a save waits for the folder.
type Millis = Int where 0 <= it <= 900

data Interruption { exit: Exit, after: Millis }

test "no mix of ways to leave, at any moment, loses a pin or the folding" (
  saving: Saving,
  first: Interruption,
  second: Interruption,
  is_disk_slow: Bool,
  is_damaged: Bool,
) {
  set_time_limit(120s)
  on_a_machine(() => {
    write_save(2, [], Setting { start: 0, shape: Shape { width: 20 } })
    window = resumed_at(Setting { start: 691, shape: Shape { width: 31 } })
    window.press(if is_damaged { "+bb" } else { "+" })
    if is_damaged { _ = cut_save_short() }
    if is_disk_slow { scenarios.set_disk_fault(:slow(400ms), optional: true) }
    while_busy(() => {
      window.process.type_text(saving.keys)
      for interruption in [first, second] {
        wait(Duration.from_ms(interruption.after))
        window.leave_by(interruption.exit)
      }
    })

    expect window.process.wait_for_exit(5s) is not none
    progress = saved_progress(1)
    expect progress.pins == [:front_yoke]
    expect progress.setting == Setting { start: 691, shape: Shape { width: 32 } }
  })
}

const not_saved = "sweater: seed 1 couldn't be saved"

fn while_saves_fail(scene: fn()) {
  if each(true, false) {
    while_busy(scene)
  } else {
    scenarios.set_disk_fault(:full, optional: true)
    scene()
  }
}

test "q and Ctrl-C say so if the folding couldn't be saved" {
  on_a_machine(() => {
    window = begin(1)
    window.press(go_to(2160, 16, 4, 2))
    exit: Exit = each(:q, :ctrl_c)
    while_saves_fail(() => {
      window.leave_by(exit)
      expect window.last_words(exit.code) == [not_saved]
    })
  })
}

test "they say so even if a signal follows, but a signal alone doesn't" {
  on_a_machine(() => {
    window = widened()
    first: Exit = each(:q, :ctrl_c, :sigterm)
    while_busy(() => {
      window.leave_by(first)
      wait(500ms)
      window.leave_by(:sigterm)
      expect window.last_words(143) == if first is :sigterm { [] } else { [not_saved] }
    })
  })
}

test "y at q's question says so too" {
  on_a_machine(() => while_saves_fail(() => {
    window = with_a_pin()
    window.press("q")
    wait(4s)
    window.check_shows(["not saved", "Leave the sweater unfinished?"])
    window.press("y")
    expect window.last_words(0) == [not_saved]
  }))
}

test "q says nothing of a sweater that I've only looked at, even if another couldn't be saved" {
  on_a_machine(() => {
    write_save(2, [], Setting { start: 0, shape: Shape { width: 20 } })
    window = begin(1)
    while_saves_fail(() => {
      window.press(each("", "+b\r"))
      wait(4s)
      window.leave_by(:q)
      expect window.last_words(0) == []
    })
  })
}

type Event = widen | take_back | pin | visit_basket | damage_save | set_disk(is_full: Bool)
type Events = List<Event> where it.size <= 6

fn happen(window: Window, event: Event) {
  match event {
    :widen => window.press("+")
    :take_back => window.press("u")
    :pin => {
      window.press("\r")
      window.press(escape)
    }
    :visit_basket => window.press("bb")
    :damage_save => write_file(save_path(1), "moths")
    :set_disk(is_full) => set_disk(is_full)
  }
}

fn set_disk(is_full: Bool) {
  scenarios.set_disk_fault(if is_full { :full } else { :ok }, optional: true)
}

// What the screen says of the pins, and of the folding.
fn progress_shown(window: Window) -> (Text, List<Text>) {
  lines = window.text().lines().map(line => "{line}")
  dials = lines.filter(line => line.contains("Start    ") or line.contains("Width    "))
  ("{lines[0].last_bytes(13)}", dials.map(line => "{line.char_list()[40..]}"))
}

test "whatever has gone wrong, quitting by a key tells me just when something is lost" (
  events: Events,
  is_by_q: Bool,
  is_full_at_key: Bool,
  is_full_at_answer: Bool,
) {
  set_time_limit(120s)
  on_a_machine(() => {
    // This shows the collar, ready to pin.
    window = resumed_at(Setting { start: 1659, shape: Shape { width: 26, ribbing: 4 } })
    for event in events { happen(window, event) }
    left = progress_shown(window)

    exit: Exit = if is_by_q { :q } else { :ctrl_c }
    set_disk(is_full_at_key)
    window.leave_by(exit)
    was_asked = window.process.wait_for_exit(1s) is none
    if was_asked {
      set_disk(is_full_at_answer)
      window.press("y")
    }

    words = window.last_words(exit.code)
    set_disk(false)
    found = progress_shown(open("--seed 1"))
    expect words == if found == left { [] } else { [not_saved] }
    if is_by_q and not was_asked { expect found.0 == left.0 }
    if not is_full_at_key or (was_asked and not is_full_at_answer) { expect found == left }
  })
}
