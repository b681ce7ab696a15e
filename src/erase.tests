// Erasing a slot.
import crc
import server/scenarios { CommandResult, main_host, run_command, write_file }
import ./devices { on_new_device, with_confirmed, with_trial, with_two_confirmed }
import ./helpers {
  backed_out, boot, confirm, erased, expect_refusal, names, plant, plant_confirmed, profiles,
  refused, slot_files, stage, status,
}
import ./slot { State, Trial }

const on_trial = State.trial(Trial { boots_used: 1, boots_allowed: 2 })

fn holds_last_confirmed(side: Str) -> Text {
  "nothing was changed, because slot {side} holds the last confirmed profile"
}

test "the staff password is cleared away, and the guest profile stays" with scenarios {
  on_new_device(() => {
    write_file("good.conf", "wifi=guest\n")
    expect profiles("stage good.conf")
      == CommandResult { stdout: "staged in slot a: generation 1, on trial, 0 of 3 boots used\n" }
    expect boot() == "wifi=guest\n"
    confirm(1)
    expect run_command("dev stage -", input: "wifi=staff\npassword=hunter2\n")
      == CommandResult { stdout: "staged in slot b: generation 2, on trial, 0 of 3 boots used\n" }
    expect profiles("erase b") == CommandResult { stdout: "slot b is empty\n" }
    expect status() == "slot a: generation 1, confirmed\nslot b: empty\n"
  })
}

test "any profile but the last confirmed one is erased, and the other slot stays" with scenarios {
  (kept, side) = each(("a", "b"), ("b", "a"))
  (generation, state) = each(
    (u32(1), on_trial),
    (u32(1), State.expired),
    (u32(1), State.rejected("too dark")),
    (u32(4_294_967_295), State.confirmed),
  )

  on_new_device(() => {
    plant_confirmed("slot-{kept}", 0, "good")
    only_kept = slot_files()
    plant("slot-{side}", generation, state, "password=hunter2")
    for _ in 0..2 {
      expect profiles("erase {side}") == erased(side)
      expect slot_files() == only_kept and names() == ["slot-{kept}"]
    }

    expect status().contains("slot {side}: empty\n")
    expect profiles("show {generation}") == refused("generation {generation} isn't in either slot")
    expect boot() == "good"
  })
}

test "an erased trial is over, and its generation is used again" with scenarios {
  with_trial(boots: 2, () => {
    expect boot() == "risky"
    expect profiles("erase b") == erased("b")
    for command in ["confirm 2", "reject 2"] {
      expect_refusal(command, "generation 2 isn't on trial")
    }

    expect boot() == "good"
    expect run_command("dev stage -", input: "new")
      == CommandResult { stdout: "staged in slot b: generation 2, on trial, 0 of 3 boots used\n" }
    expect_refusal("confirm 2", "generation 2 hasn't been booted yet")
  })
}

test "erasing the superseded profile ends the chance to roll back" with scenarios {
  with_two_confirmed(() => {
    expect profiles("erase a") == erased("a")
    expect_refusal(
      "rollback 2",
      "nothing was changed, because there's no confirmed profile to fall back to",
    )

    expect boot() == "good"
  })
}

test "a damaged slot is erased" with scenarios {
  on_new_device(() => {
    write_file("dev/slot-a", each("SLOT half written, password=hun", ""))
    expect profiles("erase a") == erased("a")
    expect names().is_empty()
  })
}

test "erasing a new device's only trial leaves it new" with scenarios {
  on_new_device(() => {
    stage("first", boots: 1)
    for side in ["b", "a", "a"] { expect profiles("erase {side}") == erased(side) }
    expect profiles("boot") == refused("there's no confirmed profile to boot")
    expect run_command("dev stage -", input: "new")
      == CommandResult { stdout: "staged in slot a: generation 1, on trial, 0 of 3 boots used\n" }
  })
}

test "the last confirmed profile isn't erased, whatever the other slot holds" with scenarios {
  (side, other) = each(("a", "slot-b"), ("b", "slot-a"))
  on_new_device(() => {
    plant_confirmed("slot-{side}", 0, "good")
    expect_refusal("erase {side}", holds_last_confirmed(side))
    write_file("dev/{other}", "SLOT, half written")
    expect_refusal("erase {side}", holds_last_confirmed(side))
    for state in [on_trial, :expired, :rejected(none)] {
      plant(other, 1, state, "unconfirmed")
      expect_refusal("erase {side}", holds_last_confirmed(side))
    }

    plant_confirmed(other, 4_294_967_295, "superseded")
    expect_refusal("erase {side}", holds_last_confirmed(side))
  })
}

test "a confirmed profile can be erased once it's rolled back" with scenarios {
  with_confirmed(() => {
    plant_confirmed("slot-b", 2, "password=hunter2")
    expect profiles("rollback 2") == backed_out(2, fallback: 1)
    expect_refusal("erase a", holds_last_confirmed("a"))
    expect profiles("erase b") == erased("b")
    expect boot() == "good"
  })
}

test "a slot that can't be read stops erasing, whichever slot is named" with scenarios {
  (unreadable, side) = (each("a", "b"), each("a", "b"))
  with_trial(boots: 2, () => {
    before = slot_files()
    why = "nothing was changed, because slot {unreadable} can't be read"
    main_host().edit_disk(disk => { disk.denied = ["dev/slot-{unreadable}"] })
    expect profiles("erase {side}") == refused("{why}: \"dev/slot-{unreadable}\": access is denied")
    main_host().edit_disk(disk => { disk.denied = [] })
    expect slot_files() == before

    body = "from the future"
    write_file("dev/slot-{unreadable}", concat(["SLOT", crc.crc32c(0, body).be_bytes(), body]))
    expect_refusal("erase {side}", "{why}: its format is unknown")
  })
}

test "any slot but a or b is a wrong command line" with scenarios {
  with_trial(boots: 2, () => {
    before = slot_files()
    result = profiles("erase {each("c", "", "''", "B", "ab", "b a", "slot-b", "2", "' b'")}")
    expect result.exit_code == 2 and result.stdout == ""
    expect slot_files() == before
  })
}

test "a store that's missing, or can't be locked or synced, is a file error" with scenarios {
  with_trial(boots: 2, () => {
    expect run_command("other erase b")
      == CommandResult { exit_code: 2, stderr: "profiles: \"other/.\": no such file or folder\n" }
    before = slot_files()
    if each(true, false) {
      main_host().edit_disk(disk => { disk.has_flock = false })
    } else {
      main_host().edit_disk(disk => { disk.syncs_before_failure = 0 })
    }

    result = profiles("erase {each("a", "b")}")
    expect result.exit_code == 2 and result.stdout == ""
    expect slot_files() == before
  })
}

test "erasing needs no room on the disk" with scenarios {
  with_trial(boots: 2, () => {
    main_host().edit_disk(disk => { disk.free_bytes = 0 })
    expect profiles("erase b") == erased("b")
  })
}
