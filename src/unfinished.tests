// A command that fails, but may have done its work.
import server/scenarios { CommandResult, main_host }
import ./devices { with_confirmed }
import ./helpers { boot, plant_confirmed, profiles, slot_files }
import ./interruptions { fail_anywhere }

const hint = "profiles: the change may have been made, so check status\n"
const sync_failure = "profiles: \"dev\": the system reported an error\n"

test "a staging whose last sync fails says that it may have staged" with scenarios {
  with_confirmed(() => {
    main_host().edit_disk(disk => { disk.syncs_before_failure = 3 })
    result = profiles("stage new.conf")
    main_host().edit_disk(disk => { disk.syncs_before_failure = none })
    expect boot() == "new"
    expect result == CommandResult {
      exit_code: 2,
      stderr: "profiles: \"dev/slot-b\": the system reported an error\n{hint}",
    }
  })
}

// Passes the scene each command that changes a slot, once the store is ready for it.
fn with_each_change(scene: fn(Str)) {
  (steps_before, command) = each(
    (0, "stage new.conf"),
    (2, "confirm 2"),
    (2, "reject 2"),
    (3, "rollback 2"),
    (2, "erase b"),
  )
  with_confirmed(() => {
    for step in ["stage new.conf", "boot", "confirm 2"][..steps_before] {
      expect profiles(step).exit_code == 0
    }

    scene(command)
  })
}

test "whichever file call fails, a command that has changed a slot never hides it" with scenarios {
  with_each_change(command => {
    before = slot_files()
    result = fail_anywhere(command)
    if result.stderr.ends_with(hint) {
      expect result.exit_code == 2 and result.stdout == ""
    } else {
      expect (slot_files() != before) == (result.exit_code == 0)
    }
  })
}

test "a repeat that can't make the change durable says so too" with scenarios {
  with_confirmed(() => {
    plant_confirmed("slot-b", 2, "better")
    command = each("confirm 2", "rollback 2")
    expect profiles(command).exit_code == 0
    main_host().edit_disk(disk => { disk.syncs_before_failure = 0 })
    expect profiles(command) == CommandResult { exit_code: 2, stderr: "{sync_failure}{hint}" }
  })
}

test "a failure before any change, or while refusing, doesn't say that one may have been made"
    with scenarios {
  with_confirmed(() => {
    main_host().edit_disk(disk => { disk.syncs_before_failure = 0 })
    result =
      profiles(each("stage missing.conf", "stage new.conf", "erase b", "erase a", "reject 1"))
    expect result.exit_code == 2 and not result.stderr.contains(hint)
  })
}
