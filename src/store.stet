// The commands, carried out on the two slots in a folder. Each holds the folder's lock from its
// read to its write, and returns only when what it wrote is durable. The exception is a boot that
// can't take the lock, which reads without it and writes nothing.
import io
import ./durability { has_synced, try_to_sync }
import ./generations { Generation }
import ./leftovers { Leftovers }
import ./slot { BootLimit, Reason }
import ./slot_files { check_apart, check_not_link, file_name, load, remove, save }
import ./slots { Entry, Side, Slots, WayOut }
import ./unlocked

const boot_lock_wait = 5s

pub fn stage(folder: Path, take settings: List<u8>, boots: BootLimit) -> Entry {
  // It succeeds only once the write that the rules chose is durable, in the folder that it read.
  claim if succeeds {
    last load(folder) returned found
      and found.stage(old settings, boots) returns write
      and write == result
      and save(folder, result) returned _
  }

  claim before save(_, _) { io.sync(folder) returned _ }
  claim if fails {
    has_disk_failed() or io.make_folders failed or Slots.stage failed or check_apart failed
  }

  io.make_folders(folder)
  _lock = io.lock(lock_path(folder))
  durability.sync_before_discarding(folder)
  found = load(folder)
  write = found.stage(settings, boots)
  check_apart(folder)
  save(folder, write)

  // A boot keeps both slots in memory while it saves, and isn't counted if it runs out. This keeps
  // them until now too, so that no boot needs more memory than staging did (slow/memory.py).
  _ = take found
  write
}

// What a boot found, the profile that it chose, and why it couldn't lock, write or sync, if so.
pub data Startup {
  found: Slots,
  chosen: Entry?,
  lock_failure: io.Error? = none,
  write_failure: io.Error? = none,
  sync_failure: io.Error? = none,
}

// A slot that can't be read or written doesn't fail a boot, since the device has to start. Nor does
// a lock that can't be taken in time.
pub fn boot(folder: Path) -> Startup {
  // Whatever goes wrong, it gives up only if it has looked for a confirmed profile and found none.
  claim if fails {
    io.lock failed and last load(folder) returned found and found.last_confirmed() is none
  }

  claim if succeeds { last load(folder) returned found and found == result.found }

  // It chooses the last confirmed profile, unless the newest is a trial with a boot left, and the
  // disk agrees to count that boot.
  claim if succeeds {
    if slots.boots_left(result.found) > 0 and io.lock never failed and save never failed {
      result.chosen is some(trial)
        and slots.spends_a_boot(result.found, trial)
        and save(folder, trial) returned _
    } else {
      result.chosen == result.found.last_confirmed()
    }
  }

  // Whatever the slots hold, the device never starts with a profile that has expired or been
  // rejected.
  claim if succeeds { result.chosen?.profile.state is not some(:expired) }
  claim if succeeds and result.chosen is some(chosen) {
    result.found.at(chosen.side) is :holds(held)
      and held.settings == chosen.profile.settings
      and held.state is not :rejected(_)
  }

  // A boot that falls back from a used-up trial records that, or else reports why it couldn't.
  claim if succeeds and result.found.record_boot() is some(write) {
    result.lock_failure is not none
      or result.write_failure is not none
      or save(folder, write) returned _
  }

  claim if succeeds { (result.lock_failure is none) == (io.lock never failed) }
  claim if succeeds { (result.write_failure is none) == (save never failed) }

  // With no trial to record, it makes what it found durable, or else reports why it couldn't.
  claim if succeeds and result.found.record_boot() is none {
    has_synced(folder, result.sync_failure)
  }

  _lock = io.lock(lock_path(folder), boot_lock_wait) catch e { return boot_unlocked(folder, e) }
  found = load(folder)
  fallback = found.last_confirmed()
  write = found.record_boot()
    else return Startup { found, chosen: fallback, sync_failure: try_to_sync(folder) }

  save(folder, write) catch e {
    return Startup { found, chosen: fallback, write_failure: e.cause }
  }

  Startup { found, chosen: if write.profile.state is :trial(_) { write } else { fallback } }
}

// Counting a trial's boot needs the lock, so this only starts a confirmed profile.
fn boot_unlocked(folder: Path, take lock_failure: io.Error) -> Startup {
  found = unlocked.load(folder)
  chosen = found.last_confirmed() else fail lock_failure
  Startup { found, chosen, lock_failure, sync_failure: try_to_sync(folder) }
}

// It's safe to repeat this after a kill or a failure.
pub fn confirm(folder: Path, generation: Generation) {
  // It succeeds only once this generation is durably the last confirmed one in the folder.
  claim if succeeds {
    last load(folder) returned found
      and ((found.last_confirmed()?.profile.generation == generation and io.sync(folder) returned _)
        or any save(into, write) returned _ {
          into == folder and slots.confirms(found, write, generation)
        })
  }

  claim if fails { has_disk_failed() or Slots.confirm failed }

  // It tells of a rejection only once that's durable.
  claim if fails slots.Refusal.was_rejected(_) { io.sync(folder) returned _ }

  _lock = io.lock(lock_path(folder))
  found = load(folder)
  change = durability.decide(folder, () => found.confirm(generation))
  durability.save_or_finish(folder, change)
}

// Returns the generation that the next boot starts. It's safe to repeat after a kill or a failure.
pub fn back_out(
  folder: Path,
  way: WayOut,
  generation: Generation,
  take reason: Reason?,
) -> Generation {
  // It succeeds only once this generation is durably rejected, and says what the next boot starts.
  claim if succeeds {
    last load(folder) returned found
      and ((slots.is_rejected(found, generation)
          and slots.starts_confirmed(found, result)
          and io.sync(folder) returned _)
        or any save(into, write) returned _ {
          into == folder
            and slots.rejects(found, write, generation, old reason)
            and slots.leaves_fallback(found, write, result)
        })
  }

  claim if fails {
    has_disk_failed() or (Slots.back_out failed and save never called)
  }

  _lock = io.lock(lock_path(folder))
  found = load(folder)
  rejection = durability.decide(folder, () => found.back_out(way, generation, reason))
  durability.save_or_finish(folder, rejection.write)
  rejection.fallback
}

// It's safe to repeat this after a kill or a failure.
pub fn erase(folder: Path, side: Side) {
  // It succeeds only once the slot's file is durably gone, and so is each leftover that it listed.
  claim if succeeds {
    remove(folder, file_name(side)) returned _ and leftovers.are_all_removed(folder)
  }

  // It tells of a confirmation only once that's durable.
  claim if fails slots.Refusal.holds_last_confirmed(_) { io.sync(folder) returned _ }

  _lock = io.lock(lock_path(folder))
  found = load(folder)
  durability.decide(folder, () => found.check_erasable(side))
  check_apart(folder)
  if found.at(side) is not :empty { check_not_link(folder, side) }
  durability.sync_before_discarding(folder)

  // The slot goes last, so that a run that's killed never leaves it empty with a copy beside it.
  leftovers.remove_all(folder)
  slot_files.remove_slot(folder, side)
}

pub data Inspection { found: Slots, leftovers: Leftovers, sync_failure: io.Error? }

pub fn inspect(folder: Path) -> Inspection {
  claim if succeeds { last load(folder) returned found and found == result.found }
  claim if succeeds { has_synced(folder, result.sync_failure) }
  claim save never called

  _lock = io.lock(lock_path(folder), shared: true)
  found = load(folder)
  Inspection { found, leftovers: leftovers.look_in(folder), sync_failure: try_to_sync(folder) }
}

// This says nothing of the profile's state, so unlike `inspect`, it has nothing to make durable.
pub fn show(folder: Path, generation: Generation) -> Frozen<List<u8>> {
  claim if succeeds {
    last load(folder) returned found and found.find(generation)?.profile.settings == result
  }

  claim if fails {
    io.lock failed or (last load(folder) returned found and found.find(generation) is none)
  }

  claim save never called

  _lock = io.lock(lock_path(folder), shared: true)
  entry = load(folder).find(generation) else fail slots.Refusal.in_neither_slot(generation)
  entry.profile.settings
}

// This can only name a folder, so a lock never makes a file in place of a missing one. With just a
// slash added, a folder that was written as `dev/.` would be an invalid path.
fn lock_path(folder: Path) -> Path { "{folder}/." }

// The terms that the claims use.

spec fn has_disk_failed() -> Bool { io.lock failed or io.sync failed or save failed }

// The name is this slot's file, or else a leftover.
pub spec fn is_erased_with(name: Str, side: Side) -> Bool {
  name == file_name(side) or leftovers.is_leftover(name)
}
