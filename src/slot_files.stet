// Reads, saves and removes the slots' files. Taking the folder's lock is up to the caller.
import file_details
import io
import system
import ./slot { Slot }
import ./slots { Entry, Side, Slots }
import ./staging

// This has room for the largest profile that can be staged, with its header and its state.
const max_unchecked_bytes = staging.max_bytes + 1024

// A slot couldn't be saved or removed, or that couldn't be made durable. It may still have changed.
pub data Unfinished { cause: io.Error }

pub fn load(folder: Path) -> Slots {
  claim was_read(folder, :a, result.at(:a)) and was_read(folder, :b, result.at(:b))
  claim never uses files except [io.read, slot.is_whole_file]

  Slots { a: load_slot(folder, :a), b: load_slot(folder, :b) }
}

pub fn load_slot(folder: Path, side: Side) -> Slot {
  // It takes at most 2 MB of a file into memory, unless what it has read shows that it's whole.
  claim before io.read(path, max_bytes) {
    max_bytes <= 2_000_000 or every contents: List<u8> {
      if io.holds(path.display(), contents) { slot.is_whole(contents) }
    }
  }

  read_slot(slot_path(folder, side)) catch e {
    if e.reason is :missing { :empty } else { :unreadable("{e}") }
  }
}

// A damaged file may be any size, so a large one is checked before it's taken into memory.
fn read_slot(path: Path) -> Slot {
  contents = io.read(path, max_unchecked_bytes) catch io.Error { reason: :too_large, .. } {
    if not slot.is_whole_file(path) { return :damaged }
    io.read(path)
  }

  slot.decode(contents)
}

// This replaces the slot's file and doesn't write in place, because after a failed sync, bytes
// written in place would read back as a good slot although a power cut would lose them.
pub fn save(folder: Path, write: Entry) {
  claim before io.save(path, contents, durable) {
    path == slot_path(folder, write.side) and contents == slot.encode(write.profile) and durable
  }

  claim if succeeds { io.save returned _ } else { io.save failed }
  claim never uses files except [io.save]

  path = slot_path(folder, write.side)
  io.save(path, slot.encode(write.profile)) catch cause { fail Unfinished { cause } }
}

pub fn remove_slot(folder: Path, side: Side) {
  remove(folder, file_name(side)) catch cause { fail Unfinished { cause } }
}

// This doesn't fail with `Unfinished`, since it also removes leftovers, which changes no slot.
pub fn remove(folder: Path, name: Str) {
  claim before io.remove(path, durable) { folder.inside(name) == path and durable }
  claim if succeeds { io.remove returned _ } else { io.remove failed }
  claim never uses files except [io.remove]

  io.remove(folder.inside(name) else panic("it's one name, and the folder isn't an empty path"))
}

// If one slot is a link to the other, a save or a removal could lose what both of them hold.
pub fn check_apart(folder: Path) {
  claim succeeds == (io.is_same_file returned false)

  if io.is_same_file(slot_path(folder, :a), slot_path(folder, :b)) {
    fail slots.Refusal.linked_slots
  }
}

// Removing a symbolic link would leave the settings in the file that it leads to.
pub fn check_not_link(folder: Path, side: Side) {
  path = slot_path(folder, side)
  if file_details.metadata(path, follow: false)?.kind is some(:link) { fail io.error(path, :link) }
}

// This uses `inside`, since a proof can't see what an interpolated path holds.
pub fn slot_path(folder: Path, side: Side) -> Path {
  claim system.is_joined_inside(result.bytes, folder.bytes, file_name(side))
  claim folder.inside(file_name(side)) == result  // So it's the file that `erase` removes.

  folder.inside(file_name(side)) else panic("the command line refuses an empty folder")
}

pub table file_name(side: Side) -> Str {
  :a => "slot-a"
  :b => "slot-b"
}

// So `slot_path` can only panic for an empty folder.
claim every side: Side { system.is_safe_relative_path(file_name(side)) }

// Saving one side never replaces the other's file.
pub proof fn sides_are_apart(folder: Path) {
  claim if slot_path(folder, :a) returns a and slot_path(folder, :b) returns b {
    a != b or not a.is_valid()
  }
}

// The terms that the claims use.

pub spec fn has_tried_to_change_a_slot() -> Bool {
  save called or remove(_, "slot-a") called or remove(_, "slot-b") called
}

// This is what the side's own file decodes to, or it's damaged and that file isn't whole. If the
// file couldn't be read, the slot is unreadable, unless it's missing. Its size is never the reason.
spec fn was_read(folder: Path, side: Side, held: Slot) -> Bool {
  (any io.read(path, _) returned contents {
    path == slot_path(folder, side) and held == slot.decode(contents)
  })
    or (any slot.is_whole_file(path) returned false {
      path == slot_path(folder, side) and held is :damaged
    })
    or (any io.read(path, max_bytes) failed e {
      path == slot_path(folder, side)
        and (max_bytes == system.no_limit or e.reason is not :too_large)
        and stands_for_failure(held, e)
    })
    or (any slot.is_whole_file(path) failed e {
      path == slot_path(folder, side) and stands_for_failure(held, e)
    })
}

spec fn stands_for_failure(held: Slot, failure: io.Error) -> Bool {
  if failure.reason is :missing { held is :empty } else { held is :unreadable(_) }
}
