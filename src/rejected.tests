// How the other commands treat a profile that has been rejected.
import server/scenarios { CommandResult, main_host, run_command, write_file }
import ./devices { with_confirmed }
import ./helpers { boot, booted, confirm, plant, profiles, refused, slot_files, status }

fn after_rejection(scene: fn()) {
  with_confirmed(() => {
    plant("slot-b", 2, :rejected(none), "dark")
    scene()
  })
}

test "status shows a rejection, and its reason if it has one" with scenarios {
  after_rejection(() => {
    expect status() == "slot a: generation 1, confirmed\nslot b: generation 2, rejected\n"
    plant("slot-b", 2, :rejected("screen stays dark"), "dark")
    expect status()
      == "slot a: generation 1, confirmed\nslot b: generation 2, rejected: screen stays dark\n"
  })
}

test "a rejected profile isn't booted, and can't be confirmed" with scenarios {
  after_rejection(() => {
    before = slot_files()
    expect profiles("boot") == booted("good", ["booting generation 1, confirmed"])
    expect profiles("confirm 2") == refused("generation 2 was rejected, so stage it again")
    confirm(1)
    expect slot_files() == before
  })
}

test "a rejected profile isn't booted even if it's all that's left" with scenarios {
  after_rejection(() => {
    write_file("dev/slot-a", "SLOT, half written")
    expect profiles("boot") == CommandResult {
      exit_code: 1,
      stderr: "profiles: slot a is damaged\nprofiles: there's no confirmed profile to boot\n",
    }

    expect profiles("confirm 2") == refused("generation 2 was rejected, so stage it again")
    main_host().edit_disk(disk => { disk.has_flock = false })
    expect boot() == ""
  })
}

test "staging replaces a rejected profile, with the same settings too" with scenarios {
  after_rejection(() => {
    if each(false, true) { write_file("dev/slot-a", "SLOT, half written") }
    expect run_command("dev stage -", input: "dark")
      == CommandResult { stdout: "staged in slot b: generation 3, on trial, 0 of 3 boots used\n" }
    expect boot() == "dark"
    confirm(3)
  })
}

test "confirm doesn't tell of a rejection that it can't make durable" with scenarios {
  after_rejection(() => {
    main_host().edit_disk(disk => { disk.syncs_before_failure = 0 })
    expect profiles("confirm 2")
      == CommandResult { exit_code: 2, stderr: "profiles: \"dev\": the system reported an error\n" }
  })
}
