// A save that's killed may leave its hidden file in the store's folder, with settings in it. These
// functions find and remove such leftovers. Their caller has the lock, so no save is under way.
import file_trees
import io
import ./slot_files { file_name, remove }
import ./slots { Side }

// Whether the folder has a leftover, or else why it couldn't be listed.
pub type Leftovers = absent | present | unknown(io.Error)

// Either slot's hidden file counts, since the same settings may have been staged to both.
pub fn is_leftover(name: Str) -> Bool {
  claim if result { name != "slot-a" and name != "slot-b" }

  file_trees.is_unfinished(name) and Side.all.any(side => name.starts_with(".{file_name(side)}."))
}

pub fn look_in(folder: Path) -> Leftovers {
  names = io.list_names(folder) catch e { return :unknown(e) }
  if names.any(name => is_leftover(name)) { :present } else { :absent }
}

// `file_changes.remove_temps` wouldn't do, since it silently skips a file that it can't open, such
// as another user's.
pub fn remove_all(folder: Path) {
  claim if succeeds { are_all_removed(folder) }
  claim remove(_, "slot-a") never called and remove(_, "slot-b") never called

  for name in io.list_names(folder) {
    if is_leftover(name) { remove(folder, name) }
  }
}

// Each leftover in the folder's latest listing has been removed.
pub spec fn are_all_removed(folder: Path) -> Bool {
  last io.list_names(folder) returned names and every name in names {
    if is_leftover(name) { remove(folder, name) returned _ }
  }
}
