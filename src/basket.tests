import system { FakeDisk }
import ./game { Game }
import ./helpers/machine { save_path }
import ./pattern { Part }

with Env = machine.environment(), Fs, Disk, FileInfo, FileControl = FakeDisk.new()

fn with_pins(pins: [Part]) -> Progress { Progress { ..Game.new(1).progress(), pins } }

fn listed() -> List<(u32, List<Part>)> { list().map(kept => (kept.seed, kept.progress.pins)) }

test "looking in an empty basket makes nothing" {
  expect list() == [] and open(1) is :nothing
  expect not Fs.is_folder("state")
}

test "saves go under XDG_STATE_HOME" {
  keep(1, with_pins([]))
  expect Fs.files.keys() == ["state/unraveled-sweater/seed-1.json"]
}

test "without that they go under the home folder, and without either they fail" {
  if each(true, false) {
    Env.vars["XDG_STATE_HOME"] = ""
  } else {
    _ = Env.vars.swap_remove("XDG_STATE_HOME")
  }

  keep(1, with_pins([]))
  _ = Env.vars.swap_remove("HOME")
  expect keep(2, with_pins([])) fails settings.Invalid { .. }
  expect list() == [] and open(2) is :nothing
  expect Fs.files.keys() == ["home/.local/state/unraveled-sweater/seed-1.json"]
}

test "a save comes first, adds to its own pins, and leaves other sweaters alone" {
  keep(10, with_pins([:collar]))
  keep(4294967295, with_pins([:back_yoke]))
  keep(0, with_pins([]))
  keep(10, with_pins([:front_yoke]))
  expect listed() == [(10, [:front_yoke, :collar]), (0, []), (4294967295, [:back_yoke])]
}

test "each damaged save is left out, and set aside when it's opened or saved" {
  keep(2, with_pins([:collar]))
  for number in 1..=2 {
    contents = List.filled(each(0, 50, max_save_bytes + 1), u8(number))
    Fs.write_file(save_path(1), contents)
    expect listed() == [(2, [:collar])]
    if each(true, false) { expect open(1) is :damaged and open(1) is :nothing }

    keep(1, with_pins([:front_yoke]))
    expect listed() == [(1, [:front_yoke]), (2, [:collar])]
    expect Fs.files.get("{machine.folder}/seed-1.damaged-{number}") == contents
  }
}

test "a folder in a save's place is set aside too" {
  Fs.write_file("{save_path(1)}/notes", "mine")
  keep(1, with_pins([]))
  expect listed() == [(1, [])] and Fs.files.has("{machine.folder}/seed-1.damaged-1/notes")
}

test "a copy of a save under another name isn't a sweater" {
  keep(1, with_pins([]))
  name =
    each("seed-01.json", "seed-+1.json", "1", "seed-1.json~", "seed-2.json", "seed-4294967297.json")
  Fs.write_file("{machine.folder}/{name}", list()[0].encode())
  expect listed() == [(1, [])]
}

test "a save that can't be read isn't written over, and doesn't stop the others" {
  keep(1, with_pins([:collar]))
  Fs.denied = [save_path(1)]
  expect open(1) fails io.Error { reason: :denied, .. }
  expect not is_damaged(1)
  expect keep(1, with_pins([])) fails io.Error { reason: :denied, .. }
  keep(2, with_pins([]))
  expect listed() == [(2, [])]

  Fs.denied = []
  expect open(1) is :saved(kept) and kept.progress.pins == [:collar]
}

test "a save gives up if another window keeps the lock" {
  _lock = Folder.open_or_create(place()).lock()
  expect keep(1, with_pins([])) fails io.Error { reason: :busy, .. }
}

test "an unused seed has no save, whole or damaged" {
  expect unused_seed(5) == 5
  keep(5, with_pins([]))
  Fs.write_file(save_path(6), "")
  expect [4, 5, 6, 7].map(from => unused_seed(u32(from))) == [4, 7, 7, 7]
}

test "removing a save that has gone does nothing, and one that's damaged is set aside" {
  remove(1)
  expect not Fs.is_folder("state")
  Fs.write_file(save_path(1), "moths")
  remove(1)
  remove(1)
  expect Fs.files.keys() == ["{machine.folder}/seed-1.damaged-1"]
}
