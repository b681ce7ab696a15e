// Another program changes FILE while `stage` reads it.
import io
import sim
import server/scenarios { CommandResult, main_host, write_file }
import ./devices { with_confirmed }
import ./helpers { profiles, refused, slot_files }
import ./interruptions { stall_anywhere }

const changed = "nothing was changed, because the profile changed while it was read"
const size = 100_000

// There's a confirmed profile, and new.conf is `size` copies of "o".
fn with_file_to_rewrite(scene: fn()) {
  with_confirmed(() => {
    write_file("new.conf", "o".repeat(size))
    sim.sleep(1s)  // A rewrite within one tick of the disk's clock would keep the file's time.
    scene()
  })
}

// Stages new.conf, and makes the change just before one of that command's file operations.
fn stage_during(change: concurrent fn()) -> CommandResult {
  (result, _) = stall_anywhere("stage new.conf", change)
  result
}

fn rewrite_in_place(new_size: Int) {
  main_host().run_function(() => {
    file = io.open_to_write("new.conf")
    file.write_at(0, "n".repeat(new_size))
    file.resize(new_size)
  })
}

test "a file that's rewritten between two reads isn't staged as a mixture" with scenarios {
  with_file_to_rewrite(() => {
    result = stage_during(() => rewrite_in_place(size))
    staged = profiles("show 2").stdout
    expect not (staged.has('o') and staged.has('n'))
    if result.exit_code != 0 { expect result == refused(changed) }
  })
}

test "however and whenever a file is rewritten, it's staged as it was or is, or else refused"
    with scenarios {
  new_size = each(1, size - 1, size, size + 1, 1_048_576)
  with_file_to_rewrite(() => {
    before = slot_files()
    result = stage_during(() => rewrite_in_place(new_size))
    if result.exit_code == 0 {
      staged = profiles("show 2").stdout
      expect staged == "o".repeat(size) or staged == "n".repeat(new_size)
    } else {
      expect result == refused(changed) and slot_files() == before
    }
  })
}

test "a file that's replaced by a rename is staged whole" with scenarios {
  with_file_to_rewrite(() => {
    result = stage_during(() => main_host().run_function(() => io.save("new.conf", "n")))
    expect result.exit_code == 0
    expect profiles("show 2").stdout == "n" or profiles("show 2").stdout == "o".repeat(size)
  })
}
