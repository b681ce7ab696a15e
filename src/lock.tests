// Another program holds the store's lock, or it can't be taken at all.
import io
import server/scenarios { CommandResult, HostProcess, main_host, remove_file, start_command }
import ./devices { on_new_device, with_trial }
import ./helpers { boot, booted, confirm, plant, plant_confirmed, profiles, slot_files, stage }
import ./interruptions { stall_anywhere }
import ./slot { Trial }

// The simulated disk takes a few milliseconds on top of the wait.
const boot_deadline = 5s + 100ms

fn hold_lock(shared: Bool) -> io.Lock {
  main_host().run_function(() => io.lock("dev/", shared: shared))
}

fn result_within(process: HostProcess, limit: Duration) -> CommandResult? {
  exit_code = try process.wait_for_exit(limit)
  CommandResult { exit_code, stdout: process.stdout(), stderr: process.stderr() }
}

test "a boot that's kept out for 5 s starts the confirmed profile, and writes nothing"
    with scenarios {
  with_trial(boots: 1, () => {
    // The trial is unused, used up or expired.
    for _ in 0..each(0..=2) { _ = boot() }
    before = slot_files()
    _lock = hold_lock(shared: each(true, false))
    expect result_within(start_command("dev boot"), boot_deadline) == booted("good", [
      "no trial can start, because the store couldn't be locked: \"dev/.\": it's busy",
      "booting generation 1, confirmed",
    ])

    expect slot_files() == before
  })
}

test "a boot that's kept out with nothing confirmed exits with 2" with scenarios {
  on_new_device(() => {
    stage("first", boots: 1)
    before = slot_files()
    _lock = hold_lock(shared: each(true, false))
    expect result_within(start_command("dev boot"), boot_deadline)
      == CommandResult { exit_code: 2, stderr: "profiles: \"dev/.\": it's busy\n" }
    expect slot_files() == before
  })
}

test "a boot that gets the lock in time starts the trial" with scenarios {
  with_trial(boots: 1, () => {
    lock = hold_lock(shared: each(true, false))
    process = start_command("dev boot")
    expect process.wait_for_exit(4900ms) is none
    _ = take lock
    expect result_within(process, 1s)
      == booted("risky", ["booting generation 2, on trial, 1 of 1 boots used"])
  })
}

test "the other commands wait as long as it takes" with scenarios {
  command =
    each("stage new.conf", "confirm 2", "reject 2", "rollback 2", "erase b", "status", "show 2")
  with_trial(boots: 1, () => {
    expect boot() == "risky"
    if command == "rollback 2" { confirm(2) }
    lock = hold_lock(shared: false)
    process = start_command("dev {command}")
    expect process.wait_for_exit(2m) is none
    _ = take lock
    expect process.wait_for_exit(1s) == 0
  })
}

test "show and status share the lock with other readers" with scenarios {
  with_trial(boots: 1, () => {
    _lock = hold_lock(shared: true)
    expect start_command(each("dev status", "dev show 2")).wait_for_exit(1s) == 0
  })
}

test "a store that can't be locked still boots the confirmed profile" with scenarios {
  with_trial(boots: 1, () => {
    before = slot_files()
    main_host().edit_disk(disk => { disk.has_flock = false })
    expect profiles("boot") == booted("good", [
      "no trial can start, because the store couldn't be locked: \"dev/.\": the disk or system doesn't support that",
      "booting generation 1, confirmed",
    ])

    expect profiles("stage new.conf").exit_code == 2
    expect slot_files() == before

    main_host().edit_disk(disk => { disk.has_flock = true })
    expect boot() == "risky"
  })
}

test "a store that can't be locked doesn't boot a trial, even with nothing else" with scenarios {
  on_new_device(() => {
    stage("first", boots: 1)
    main_host().edit_disk(disk => { disk.has_flock = false })
    expect profiles("boot") == CommandResult {
      exit_code: 2,
      stderr: "profiles: \"dev/.\": the disk or system doesn't support that\n",
    }
  })
}

// Boots without the lock, and lets its holder change the slots at each point of that boot in turn.
// The lock fails at once here, since each try during a wait would be one more point.
fn boot_during(change: concurrent fn()) -> CommandResult {
  main_host().edit_disk(disk => { disk.has_flock = false })
  (startup, _) = stall_anywhere("boot", change)
  startup
}

test "a boot without the lock starts while a trial is confirmed and another staged" with scenarios {
  on_new_device(() => {
    plant("slot-a", 3, :trial(Trial { boots_used: 1, boots_allowed: 1 }), "better")
    plant_confirmed("slot-b", 2, "good")
    startup = boot_during(() => {
      plant_confirmed("slot-a", 3, "better")
      plant("slot-b", 4, :trial(Trial { boots_used: 0, boots_allowed: 1 }), "risky")
    })

    expect startup.exit_code == 0 and startup.stdout is "good" | "better"
  })
}

test "a boot without the lock starts while a profile is rolled back and another staged"
    with scenarios {
  (older, newer) = each(("slot-a", "slot-b"), ("slot-b", "slot-a"))
  on_new_device(() => {
    plant_confirmed(older, 1, "good")
    plant_confirmed(newer, 2, "typo")
    startup = boot_during(() => {
      plant(newer, 2, :rejected(none), "typo")
      plant(newer, 3, :trial(Trial { boots_used: 0, boots_allowed: 1 }), "risky")
    })

    expect startup.exit_code == 0 and startup.stdout is "good" | "typo"
  })
}

// Makes one write of a history in which each generation is staged and then confirmed.
fn replay_write(index: Int) {
  generation = index / 2 + 1
  state: slot.State = if index % 2 == 0 {
    :trial(Trial { boots_used: 0, boots_allowed: 1 })
  } else {
    :confirmed
  }

  plant(
    if generation % 2 == 1 { "slot-a" } else { "slot-b" },
    u32(generation),
    state,
    "{generation}",
  )
}

test "a boot without the lock starts what was last confirmed at some moment of it" with scenarios {
  writes_before = each(2..=5)
  writes_after = writes_before + each(1..=4)
  on_new_device(() => {
    for index in 0..writes_before { replay_write(index) }
    startup = boot_during(() => for index in writes_before..writes_after { replay_write(index) })
    expect startup.exit_code == 0
    expect startup.stdout.to_int() is some(generation)
      and writes_before / 2 <= generation <= writes_after / 2
  })
}

// Puts a confirmed profile and a trial in new files, as saves do. The next read of the trial's slot
// stalls once it has opened that file, until this is called again.
fn replace_slots(confirmed: u32, trial: u32, trial_name: Str) {
  for name in ["slot-a", "slot-b"] {
    remove_file("dev/{name}")
    if name == trial_name {
      plant(name, trial, :trial(Trial { boots_used: 0, boots_allowed: 1 }), "risky")
    } else {
      plant_confirmed(name, confirmed, "{confirmed}")
    }
  }

  expect main_host().edit_disk(disk => disk.stall("dev/{trial_name}"))
}

// The boot sees a trial wherever it looks, and the same generation in slot b both times.
test "a boot without the lock starts while an erased generation is used again" with scenarios {
  on_new_device(() => {
    main_host().edit_disk(disk => { disk.has_flock = false })
    replace_slots(confirmed: 1, trial: 4, trial_name: "slot-b")
    process = start_command("dev boot")
    expect process.wait_for_exit(1s) is none

    // That trial is erased, and staging goes on from generation 1.
    replace_slots(confirmed: 2, trial: 3, trial_name: "slot-a")
    expect process.wait_for_exit(1s) is none
    replace_slots(confirmed: 3, trial: 4, trial_name: "slot-b")
    _ = main_host().edit_disk(disk => disk.stall(none))
    expect process.wait_for_exit(1s) == 0 and process.stdout() == "3"
  })
}
