// Keeps the two slots in a folder. Each operation holds the folder's lock from its read to its
// write, and returns only when what it wrote is durable.
import io
import ./slot { BootLimit, Slot }
import ./slots { Entry, Side, Slots }

pub fn stage(folder: Path, take settings: List<u8>, boots: BootLimit) -> Entry {
  io.make_folders(folder)
  _lock = io.lock("{folder}/")

  // A confirmation that was killed may be visible but not yet durable. It has to be, before the
  // profile that it superseded is overwritten.
  io.sync(folder)

  write = load(folder).stage(settings, boots)
  save(folder, write)
  write
}

pub fn inspect(folder: Path) -> Slots {
  _lock = io.lock("{folder}/", shared: true)
  load(folder)
}

fn load(folder: Path) -> Slots { Slots { a: load_slot(folder, :a), b: load_slot(folder, :b) } }

fn load_slot(folder: Path, side: Side) -> Slot {
  contents = io.read(slot_path(folder, side)) catch e {
    return if e.reason is :missing { :empty } else { :unreadable("{e}") }
  }

  slot.decode(contents)
}

// This replaces the slot's file and doesn't write in place, because after a failed sync, bytes
// written in place would read back as a good slot although a power cut would lose them.
fn save(folder: Path, write: Entry) {
  claim if succeeds {
    any io.save(path, contents, durable) returned _ {
      path == slot_path(folder, write.side) and contents == slot.encode(write.profile) and durable
    }
  }

  io.save(slot_path(folder, write.side), slot.encode(write.profile))
}

fn slot_path(folder: Path, side: Side) -> Path { "{folder}/slot-{side.name}" }
