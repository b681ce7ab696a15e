// A command that was killed may have left a change that's visible, but that a power cut could still
// undo. So a later command syncs the folder before it tells of that change, or builds on it. Each
// function here is one such occasion, and they differ in what a failed sync leads to.
import io
import ./slot_files { Unfinished, save }
import ./slots { Entry, Refusal }

// Asks one of the store's rules. If its refusal tells of a change, that's first made durable.
pub inline fn decide<T>(folder: Path, rule: fn() -> T fails Refusal) -> T {
  rule() catch refusal {
    if tells_of_a_change(refusal) { io.sync(folder) }
    fail refusal
  }
}

// These say that a profile has been rejected, or is the last confirmed one.
fn tells_of_a_change(refusal: Refusal) -> Bool {
  refusal is :was_rejected(_) | :needs_rollback(_) | :holds_last_confirmed(_)
}

// A confirmation has to be durable before the profile that it superseded is overwritten or removed.
pub fn sync_before_discarding(folder: Path) { io.sync(folder) }

// A repeat has nothing to save, but the run that did may have been killed before its own sync.
pub fn save_or_finish(folder: Path, change: Entry?) {
  if change is some(write) {
    save(folder, write)
  } else {
    io.sync(folder) catch cause { fail Unfinished { cause } }
  }
}

// A boot and a status have to work on a failing disk, so this returns the failure for a warning.
pub fn try_to_sync(folder: Path) -> io.Error? {
  io.sync(folder) catch e { return e }
  none
}

// The folder was synced, or else that was tried and there's a failure to warn of.
pub spec fn has_synced(folder: Path, failure: io.Error?) -> Bool {
  if failure is none { io.sync(folder) returned _ } else { io.sync(folder) failed }
}
