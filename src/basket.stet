// The folder of saves, with a file for each seed. Any number of windows may share it. They change
// it only under its lock, and replace whole files, so reading needs no lock.
import io { Folder }
import settings
import ./game { Progress }
import ./pattern { Part }
import ./save { Save }

// A window that's suspended while it has the lock mustn't freeze the others.
const longest_wait = 2s

// A save takes under 300 bytes, so a huge file is known to be damaged without being read.
const max_save_bytes = 65_536

fn place() -> Path {
  settings.path("XDG_STATE_HOME/unraveled-sweater")
    else settings.path("HOME/.local/state/unraveled-sweater")
    else fail settings.invalid("HOME", "it isn't set")
}

// The folder isn't made until there's something to save.
fn existing_folder() -> Folder? {
  path = place() catch settings.Invalid { .. } { return none }
  Folder.open_to_read(path) catch io.Error { reason: :missing | :not_folder, .. } { return none }
}

fn file_name(seed: u32) -> Text { "seed-{seed}.json" }

fn seed_named(name: Str) -> u32? {
  seed = try u32.of(try name.trim_prefix("seed-").trim_suffix(".json").to_int())
  if name == file_name(seed) { seed } else { none }
}

pub type Found = nothing | saved(Save) | damaged

// Fails if the file can't be read just now, since it may still hold pins.
fn look_up(folder: Folder, seed: u32) -> Found {
  contents = folder.read(file_name(seed), max_save_bytes) catch e {
    return match e.reason {
      :missing => :nothing
      :too_large | :is_folder | :link | :not_file => :damaged
      else => fail e
    }
  }

  if save.decode(seed, contents) is some(kept) { :saved(kept) } else { :damaged }
}

// A window's turn to change one seed's save. It holds the folder's lock until it's dropped.
type Turn { folder: Folder, lock: io.Lock, found: Found }

// Locks the folder, and then looks at the save, which it sets aside if it's damaged. Without the
// lock, that could move a good save that had just replaced a damaged one.
fn take_turn(seed: u32, makes_folder: Bool = false) -> Turn {
  folder = if makes_folder { Folder.open_or_create(place()) } else { Folder.open_to_edit(place()) }
  lock = folder.lock(longest_wait)
  found = look_up(folder, seed)
  if found is :damaged {
    var number = 1
    while folder.stat(damaged_name(seed, number)) is not none { number += 1 }
    folder.rename_new(file_name(seed), damaged_name(seed, number))
  }

  Turn { folder, lock, found }
}

fn damaged_name(seed: u32, number: Int) -> Text { "seed-{seed}.damaged-{number}" }

fn saves_in(folder: Folder) -> List<Save> {
  var saves = List<Save>()
  for name in folder.list_names() {
    seed = seed_named(name) else continue

    // One file that can't be read mustn't keep the rest from being listed or saved.
    found = look_up(folder, seed) catch _ { continue }
    if found is :saved(kept) { saves.push(kept) }
  }

  saves
}

// The sweaters that can be resumed, latest first.
pub fn list() -> List<Save> {
  folder = existing_folder() else return []
  saves_in(folder).sorted_by(kept => kept.serial).reversed()
}

// The first seed from this one on that has no save, not even a damaged one.
pub fn unused_seed(from: u32) -> u32 {
  folder = existing_folder() else return from
  var seed = from
  while folder.stat(file_name(seed)) is not none { seed += 1 }
  seed
}

// A save that can't be read isn't known to be damaged.
pub fn is_damaged(seed: u32) -> Bool {
  found = look_up(existing_folder() else return false, seed) catch _ { return false }
  found is :damaged
}

// Reads a sweater's save, and sets it aside if it's damaged.
pub fn open(seed: u32) -> Found {
  found = look_up(existing_folder() else return :nothing, seed)
  if found is not :damaged { return found }

  // If it can't be moved now, `keep` moves it before it writes.
  turn = take_turn(seed) catch _ { return :damaged }
  turn.found
}

// Saves a sweater as the latest, along with any pins that its save has already.
pub fn keep(seed: u32, progress: Progress) {
  claim if succeeds { Folder.save returned _ }

  // It writes only this seed's file, and only once it knows what's there.
  claim before Folder.save(_, name, contents, _, _) {
    name == file_name(seed)
      and take_turn.calls.size == 1
      and any take_turn(locked, _) returned turn {
        locked == seed
          and any Save.encode(kept) returned text {
            contents == text.bytes
              and kept.seed == seed
              and replaces(kept.progress, turn.found, progress)
          }
      }
  }

  turn = take_turn(seed, makes_folder: true)
  merged = match turn.found {
    :saved(earlier) => save.merged(earlier.progress, progress)
    :nothing | :damaged => progress
  }

  kept = Save { seed, serial: save.next_serial(saves_in(turn.folder)), progress: merged }
  turn.folder.save(file_name(seed), kept.encode())
}

// What's written has this window's folding, and just the pins that it or the save had.
spec fn replaces(written: Progress, found: Found, own: Progress) -> Bool {
  written.folding == own.folding and every part: Part {
    written.pins.has(part)
      == (own.pins.has(part) or (found is :saved(earlier) and earlier.progress.pins.has(part)))
  }
}

// Removes a sweater's save, unless it has been damaged, in which case it's set aside. Fails only if
// the save may still be there.
pub fn remove(seed: u32) {
  claim before Folder.remove(_, name, _) { name == file_name(seed) }

  var is_removed = false
  {
    if existing_folder() is none { return }
    turn = take_turn(seed)
    if turn.found is not :saved(_) { return }

    // A durable removal fails alike whether the file stayed or only its flush failed, and a disk
    // that's failing may not let us look. So the two are done one at a time.
    turn.folder.remove(file_name(seed), durable: false)
    is_removed = true

    // Folder.sync would do, but once it has failed, the runtime prints a warning on the terminal.
    io.sync_parent("{place()}/{file_name(seed)}")
  } catch e {
    if not is_removed and has_file(seed) { fail e }
  }
}

fn has_file(seed: u32) -> Bool {
  folder = existing_folder() else return false
  folder.stat(file_name(seed)) is not none
}
