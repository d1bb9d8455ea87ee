// What the player is told, once the terminal is back to normal, if the sweater couldn't be saved.
import server/scenarios { wait, write_file }
import ../fold { Setting, Shape }
import ../helpers/machine { save_path }
import ../helpers/player { escape, go_to }
import ../helpers/windows {
  Exit, Window, begin, on_a_machine, open, resumed_at, while_busy, widened, with_a_pin, write_save,
}

with scenarios

const not_saved = "sweater: seed 1 couldn't be saved"

fn while_saves_fail(scene: fn()) {
  if each(true, false) {
    while_busy(scene)
  } else {
    scenarios.set_disk_fault(:full, optional: true)
    scene()
  }
}

test "q and Ctrl-C say so if the folding couldn't be saved" {
  on_a_machine(() => {
    window = begin(1)
    window.press(go_to(2160, 16, 4, 2))
    exit: Exit = each(:q, :ctrl_c)
    while_saves_fail(() => {
      window.leave_by(exit)
      expect window.last_words(exit.code) == [not_saved]
    })
  })
}

test "they say so even if a signal follows, but a signal alone doesn't" {
  on_a_machine(() => {
    window = widened()
    first: Exit = each(:q, :ctrl_c, :sigterm)
    while_busy(() => {
      window.leave_by(first)
      wait(500ms)
      window.leave_by(:sigterm)
      expect window.last_words(143) == if first is :sigterm { [] } else { [not_saved] }
    })
  })
}

test "y at q's question says so too" {
  on_a_machine(() => while_saves_fail(() => {
    window = with_a_pin()
    window.press("q")
    wait(4s)
    window.check_shows(["not saved", "Leave the sweater unfinished?"])
    window.press("y")
    expect window.last_words(0) == [not_saved]
  }))
}

test "q says nothing of a sweater that I've only looked at, even if another couldn't be saved" {
  on_a_machine(() => {
    write_save(2, [], Setting { start: 0, shape: Shape { width: 20 } })
    window = begin(1)
    while_saves_fail(() => {
      window.press(each("", "+b\r"))
      wait(4s)
      window.leave_by(:q)
      expect window.last_words(0) == []
    })
  })
}

type Event = widen | take_back | pin | visit_basket | damage_save | set_disk(is_full: Bool)
type Events = List<Event> where it.size <= 6

fn happen(window: Window, event: Event) {
  match event {
    :widen => window.press("+")
    :take_back => window.press("u")
    :pin => {
      window.press("\r")
      window.press(escape)
    }
    :visit_basket => window.press("bb")
    :damage_save => write_file(save_path(1), "moths")
    :set_disk(is_full) => set_disk(is_full)
  }
}

fn set_disk(is_full: Bool) {
  scenarios.set_disk_fault(if is_full { :full } else { :ok }, optional: true)
}

// What the screen says of the pins, and of the folding.
fn progress_shown(window: Window) -> (Text, List<Text>) {
  lines = window.text().lines().map(line => "{line}")
  dials = lines.filter(line => line.contains("Start    ") or line.contains("Width    "))
  ("{lines[0].last_bytes(13)}", dials.map(line => "{line.char_list()[40..]}"))
}

test "whatever has gone wrong, quitting by a key tells me just when something is lost" (
  events: Events,
  is_by_q: Bool,
  is_full_at_key: Bool,
  is_full_at_answer: Bool,
) {
  set_time_limit(120s)
  on_a_machine(() => {
    // This shows the collar, ready to pin.
    window = resumed_at(Setting { start: 1659, shape: Shape { width: 26, ribbing: 4 } })
    for event in events { happen(window, event) }
    left = progress_shown(window)

    exit: Exit = if is_by_q { :q } else { :ctrl_c }
    set_disk(is_full_at_key)
    window.leave_by(exit)
    was_asked = window.process.wait_for_exit(1s) is none
    if was_asked {
      set_disk(is_full_at_answer)
      window.press("y")
    }

    words = window.last_words(exit.code)
    set_disk(false)
    found = progress_shown(open("--seed 1"))
    expect words == if found == left { [] } else { [not_saved] }
    if is_by_q and not was_asked { expect found.0 == left.0 }
    if not is_full_at_key or (was_asked and not is_full_at_answer) { expect found == left }
  })
}
