// Staging, booting and confirming a profile, and the command line.
import server/scenarios {
  CommandResult, main_host, read_file_bytes, run_command, set_disk_fault, start_command,
}
import ./devices { on_new_device, with_confirmed, with_trial }
import ./helpers {
  boot, booted, confirm, plant, plant_confirmed, profiles, refused, slot_files, stage, status,
}
import ./slot { Trial }

test "staging makes the store, and puts the profile on trial" with scenarios {
  on_new_device(() => {
    expect profiles("stage new.conf")
      == CommandResult { stdout: "staged in slot a: generation 1, on trial, 0 of 3 boots used\n" }
    expect status() == "slot a: generation 1, on trial, 0 of 3 boots used\nslot b: empty\n"
  })
}

test "one trial after another leaves the confirmed slot's file alone" with scenarios {
  with_confirmed(() => {
    before = read_file_bytes("dev/slot-a")
    for _ in 0..3 { stage("risky", boots: 2) }
    expect read_file_bytes("dev/slot-a") == before
    expect status()
      == "slot a: generation 1, confirmed\nslot b: generation 4, on trial, 0 of 2 boots used\n"
  })
}

test "a trial gets its boots, and then the device falls back" with scenarios {
  with_trial(boots: 2, () => {
    expect profiles("boot")
      == booted("risky", ["booting generation 2, on trial, 1 of 2 boots used"])
    expect profiles("boot")
      == booted("risky", ["booting generation 2, on trial, 2 of 2 boots used"])
    expect profiles("boot") == booted("good", [
      "generation 2 has used up its trial boots",
      "booting generation 1, confirmed",
    ])
    expect profiles("boot") == booted("good", ["booting generation 1, confirmed"])
    expect status()
      == "slot a: generation 1, confirmed\nslot b: generation 2, expired without being confirmed\n"
  })
}

test "a trial whose boot can't be counted isn't handed over" with scenarios {
  with_trial(boots: 1, () => {
    set_disk_fault(:full)
    result = profiles("boot")
    expect result.exit_code == 0 and result.stdout == "good"
    expect result.stderr.contains("the trial was skipped, because this boot couldn't be recorded")

    set_disk_fault(:ok)
    expect boot() == "risky"
  })
}

test "boot and status warn of a store that can't be synced, and go on" with scenarios {
  with_confirmed(() => {
    main_host().edit_disk(disk => { disk.syncs_before_failure = 0 })
    warning = "a power cut may undo an interrupted command, because the store couldn't be synced: "
      + "\"dev\": the system reported an error"
    expect profiles("boot") == booted("good", [warning, "booting generation 1, confirmed"])
    expect profiles("status") == CommandResult {
      stdout: "slot a: generation 1, confirmed\nslot b: empty\n",
      stderr: "profiles: {warning}\n",
    }

    expect profiles("confirm 1").exit_code == 2
  })
}

test "a first trial has nothing to fall back to" with scenarios {
  on_new_device(() => {
    stage("first", boots: 1)
    expect boot() == "first"
    expect boot() == ""
    expect profiles("boot") == refused("there's no confirmed profile to boot")
  })
}

test "boots that an older trial has left don't start either trial" with scenarios {
  (older, newer) = each(("slot-a", "slot-b"), ("slot-b", "slot-a"))
  on_new_device(() => {
    plant(older, 4_294_967_295, :trial(Trial { boots_used: 1, boots_allowed: 3 }), "abandoned")
    plant(newer, 0, :trial(Trial { boots_used: 1, boots_allowed: 1 }), "used up")
    expect boot() == ""
    expect profiles("boot") == refused("there's no confirmed profile to boot")
    expect profiles("confirm 4294967295") == refused("generation 4294967295 isn't on trial")
  })
}

test "a trial can be confirmed during its last boot, and then stays" with scenarios {
  with_confirmed(() => {
    stage("better", boots: 1)
    expect boot() == "better"
    confirm(2)
    confirm(2)
    for _ in 0..3 { expect boot() == "better" }
    expect status() == "slot a: generation 1, superseded\nslot b: generation 2, confirmed\n"
  })
}

test "a profile that isn't running can't be confirmed" with scenarios {
  with_trial(boots: 1, () => {
    expect profiles("confirm 2") == refused("generation 2 hasn't been booted yet")
    expect boot() == "risky"
    stage("riskier", boots: 1)
    expect profiles("confirm 2") == refused("generation 2 isn't on trial")
    expect boot() == "riskier"
    expect boot() == "good"
    expect profiles("confirm 3") == refused("generation 3 has expired, so stage it again")
  })
}

test "confirming the profile that a boot fell back to leaves the trial unconfirmed" with scenarios {
  with_trial(boots: 1, () => {
    expect boot() == "risky"
    set_disk_fault(:full)
    expect boot() == "good"
    set_disk_fault(:ok)
    confirm(1)
    expect boot() == "good"
  })
}

// That boot left the slots just as they were during the trial's last boot. See NOTES.md.
test "a fallback that couldn't be recorded leaves the trial open to confirmation" with scenarios {
  with_trial(boots: 1, () => {
    expect boot() == "risky"
    during_last_boot = slot_files()
    set_disk_fault(:full)
    expect profiles("boot") == booted("good", [
      "the trial was skipped, because this boot couldn't be recorded: \"dev/slot-b\": the disk is full",
      "booting generation 1, confirmed",
    ])

    set_disk_fault(:ok)
    expect slot_files() == during_last_boot
    confirm(2)
    expect boot() == "risky"
  })
}

test "the next boot that can write records the fallback, which ends the trial" with scenarios {
  with_trial(boots: 1, () => {
    expect boot() == "risky"
    set_disk_fault(:full)
    expect boot() == "good"
    set_disk_fault(:ok)
    expect boot() == "good"
    expect profiles("confirm 2") == refused("generation 2 has expired, so stage it again")
  })
}

test "a trial whose boot was never counted can't be confirmed" with scenarios {
  with_trial(boots: 1, () => {
    set_disk_fault(:full)
    expect boot() == "good"
    set_disk_fault(:ok)
    expect profiles("confirm 2") == refused("generation 2 hasn't been booted yet")
  })
}

// The count was in place when the folder's sync failed, so the slots look as if it had booted.
test "a trial that's skipped at the last sync has used a boot, and can be confirmed"
    with scenarios {
  with_trial(boots: 1, () => {
    main_host().edit_disk(disk => { disk.syncs_before_failure = 1 })
    expect boot() == "good"
    main_host().edit_disk(disk => { disk.syncs_before_failure = none })
    expect status().ends_with("generation 2, on trial, 1 of 1 boots used\n")
    confirm(2)
  })
}

test "a boot that was counted allows a confirmation, even if its output was lost" with scenarios {
  with_trial(boots: 1, () => {
    process = start_command("dev boot")
    process.close_output()
    expect process.wait_for_exit(1m) == 3
    confirm(2)
  })
}

test "profiles go on alternating across the wrap" with scenarios {
  on_new_device(() => {
    plant_confirmed("slot-a", 4_294_967_293, "good")
    for generation in [u32(4_294_967_294), 4_294_967_295, 0, 1] {
      stage("profile {generation}", boots: 1)
      expect boot() == "profile {generation}"
      confirm(generation)
      expect boot() == "profile {generation}"
    }

    expect status() == "slot a: generation 1, confirmed\nslot b: generation 0, superseded\n"
  })
}

test "every spelling of the folder names the same store" with scenarios {
  folder =
    each("dev", "./dev", "dev/../dev", "/here/./dev") + each("", "/", "//", "/.", "/./", "/./.")
  with_confirmed(() => {
    expect run_command("{folder} stage new.conf").exit_code == 0
    expect run_command("{folder} boot")
      == booted("new", ["booting generation 2, on trial, 1 of 3 boots used"])
    expect run_command("{folder} confirm 2").exit_code == 0
    expect run_command("{folder} status").stdout == status()
    expect status() == "slot a: generation 1, superseded\nslot b: generation 2, confirmed\n"
  })
}

test "a mistake on the command line exits with 2, and makes no store" with scenarios {
  on_new_device(() => {
    expect profiles("stage x")
      == CommandResult { exit_code: 2, stderr: "profiles: \"x\": no such file or folder\n" }
    expect profiles("stage new.conf --boots 0").exit_code == 2
    expect profiles("confirm 4294967296").exit_code == 2
    expect profiles("status")
      == CommandResult { exit_code: 2, stderr: "profiles: \"dev/.\": no such file or folder\n" }
    expect run_command("--help").stdout.contains("usage")
  })
}

test "output that's lost exits with 3" with scenarios {
  on_new_device(() => {
    process = start_command("dev stage new.conf")
    process.close_output()
    expect process.wait_for_exit(1m) == 3
  })
}
