// Reads the slots for a boot that couldn't take the lock, while its holder may be changing them.
import io
import ./generations { Generation }
import ./slot { State }
import ./slot_files
import ./slots { Slots }

// How the store looked just before the slots were read.
data Glance { folder: io.Stat?, slot_b: (Generation, State)? }

pub fn load(folder: Path) -> Slots {
  loop {
    before = Glance {
      folder: try_to_stat(folder),
      slot_b: slot_files.load_slot(folder, :b).revision(),
    }

    found = slot_files.load(folder)
    if not must_read_again(folder, before, found) { return found }
  }
}

// Slot a is read before slot b. If a is confirmed and b is staged over in between, neither looks
// confirmed. So the slots are read again in two cases:
// - Slot b has changed. If it hasn't been written, the store held what was found at one moment.
// - Nothing looks confirmed, and the folder has changed. An erasure can bring slot b back to how it
//   looked, whether empty or with a generation that's used again, so the first case can miss it.
fn must_read_again(folder: Path, before: Glance, found: Slots) -> Bool {
  found.b.revision() != before.slot_b
    or (found.last_confirmed() is none and try_to_stat(folder) != before.folder)
}

// A boot goes on without this, since the slots may still be readable.
fn try_to_stat(folder: Path) -> io.Stat? {
  io.stat(folder) catch _ { none }
}
