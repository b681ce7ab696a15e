// Backing out of a profile, by `reject` or `rollback`.
import system
import server/scenarios { CommandResult, main_host, run_command, set_disk_fault, write_file }
import ./devices { on_new_device, with_confirmed, with_trial }
import ./helpers {
  backed_out, boot, booted, confirm, expect_refusal, plant, plant_confirmed, profiles, refused,
  slot_files, stage, status,
}
import ./slot { State, Trial }
import ./slots { WayOut }

const no_fallback = "nothing was changed, because there's no confirmed profile to fall back to"
const on_trial = State.trial(Trial { boots_used: 1, boots_allowed: 2 })

// Generation 1 is confirmed, and slot b has generation 2, in the state that this command is for.
fn ready_to(way: WayOut, scene: fn()) {
  with_confirmed(() => {
    plant("slot-b", 2, if way is :reject { on_trial } else { :confirmed }, "dark")
    scene()
  })
}

test "a dark screen is called off before its five boots, and the good profile stays"
    with scenarios {
  on_new_device(() => {
    write_file("good.conf", "brightness=60\n")
    expect profiles("stage good.conf")
      == CommandResult { stdout: "staged in slot a: generation 1, on trial, 0 of 3 boots used\n" }
    expect boot() == "brightness=60\n"
    confirm(1)
    expect run_command("dev stage - --boots 5", input: "brightness=0\n")
      == CommandResult { stdout: "staged in slot b: generation 2, on trial, 0 of 5 boots used\n" }
    expect profiles("reject 2 --reason 'screen stays dark'") == backed_out(2, fallback: 1)
    expect_refusal("rollback 1", no_fallback)
    expect profiles("boot") == booted("brightness=60\n", ["booting generation 1, confirmed"])
    expect status()
      == "slot a: generation 1, confirmed\nslot b: generation 2, rejected: screen stays dark\n"
  })
}

test "a trial is rejected whether it's unbooted, running, used up or expired" with scenarios {
  with_trial(boots: 2, () => {
    for _ in 0..each(0..=3) { _ = boot() }
    (kept, _) = slot_files()
    expect profiles("reject 2") == backed_out(2, fallback: 1)
    expect slot_files().0 == kept
    expect status() == "slot a: generation 1, confirmed\nslot b: generation 2, rejected\n"
    expect profiles("show 2").stdout == "risky"
    expect boot() == "good"
  })
}

test "reject refuses any generation but the newest trial's" with scenarios {
  with_trial(boots: 2, () => {
    expect_refusal(
      "reject 1",
      "generation 1 is the last confirmed profile, so use rollback to withdraw it",
    )

    expect_refusal("reject 3", "generation 3 isn't on trial")
    expect boot() == "risky"
    confirm(2)
    expect_refusal("reject 1", "generation 1 isn't on trial")

    // A trial that a newer profile has overtaken is over, and there's no fallback either.
    plant("slot-a", 1, each(on_trial, :expired), "abandoned")
    expect_refusal("reject 1", "generation 1 isn't on trial")
  })
}

test "a rollback returns to the superseded profile, with no trial" with scenarios {
  with_confirmed(() => {
    plant_confirmed("slot-b", 2, "typo")
    (kept, _) = slot_files()
    expect profiles("rollback 2 --reason 'wrong password'") == backed_out(2, fallback: 1)
    expect slot_files().0 == kept
    expect status()
      == "slot a: generation 1, confirmed\nslot b: generation 2, rejected: wrong password\n"
    expect profiles("boot") == booted("good", ["booting generation 1, confirmed"])
    expect profiles("show 2") == CommandResult { stdout: "typo" }
    expect_refusal("confirm 2", "generation 2 was rejected, so stage it again")
    expect_refusal("rollback 1", no_fallback)
    expect run_command("dev stage -", input: "mended")
      == CommandResult { stdout: "staged in slot b: generation 3, on trial, 0 of 3 boots used\n" }
  })
}

test "a profile that's too loud is confirmed, rolled back, and can still be shown" with scenarios {
  on_new_device(() => {
    write_file("quiet.conf", "volume=5\n")
    write_file("loud.conf", "volume=11")
    expect profiles("stage quiet.conf")
      == CommandResult { stdout: "staged in slot a: generation 1, on trial, 0 of 3 boots used\n" }
    expect profiles("boot")
      == booted("volume=5\n", ["booting generation 1, on trial, 1 of 3 boots used"])
    confirm(1)
    expect profiles("stage loud.conf --boots 1")
      == CommandResult { stdout: "staged in slot b: generation 2, on trial, 0 of 1 boots used\n" }
    expect profiles("boot")
      == booted("volume=11", ["booting generation 2, on trial, 1 of 1 boots used"])
    confirm(2)
    expect profiles("rollback 2 --reason 'too loud'") == backed_out(2, fallback: 1)
    expect profiles("show 2") == CommandResult { stdout: "volume=11" }
  })
}

test "rollback refuses any generation but the last confirmed profile's" with scenarios {
  with_trial(boots: 2, () => {
    expect boot() == "risky"
    expect_refusal("rollback 2", "generation 2 isn't the last confirmed profile")
    confirm(2)
    expect_refusal("rollback 1", "generation 1 isn't the last confirmed profile")
    expect_refusal("rollback 3", "generation 3 isn't the last confirmed profile")
  })
}

test "staging ends the chance to roll back, even if that trial is rejected" with scenarios {
  with_confirmed(() => {
    plant_confirmed("slot-b", 2, "typo")
    stage("dark", boots: 1)
    expect_refusal("rollback 2", no_fallback)
    expect profiles("reject 3") == backed_out(3, fallback: 2)
    expect_refusal("rollback 2", no_fallback)
    expect_refusal("rollback 1", "generation 1 isn't the last confirmed profile")
  })
}

test "backing out needs a whole, older, confirmed profile in the other slot" with scenarios {
  (command, state) = each(
    ("reject", on_trial),
    ("rollback", State.confirmed),
    ("reject", State.rejected(none)),
    ("rollback", State.rejected(none)),
  )

  (named, other) = each(("slot-a", "slot-b"), ("slot-b", "slot-a"))
  on_new_device(() => {
    plant(named, 0, state, "dark")
    expect_refusal("{command} 0", no_fallback)
    write_file("dev/{other}", "SLOT, half written")
    expect_refusal("{command} 0", no_fallback)
    for unconfirmed in [on_trial, :expired, :rejected(none)] {
      plant(other, 4_294_967_295, unconfirmed, "unconfirmed")
      expect_refusal("{command} 0", no_fallback)
    }

    // These tie with it, are newer, or are half a turn away.
    for generation in [u32(0), 1, 2_147_483_648] {
      plant_confirmed(other, generation, "not older")
      before = slot_files()
      expect profiles("{command} 0").exit_code == 1
      expect slot_files() == before
    }

    fallback = each(u32(4_294_967_295), 2_147_483_649)
    plant_confirmed(other, fallback, "good")
    expect profiles("{command} 0") == backed_out(0, fallback)
    expect boot() == "good"
  })
}

test "a repeat prints the same line, and keeps the first reason or the lack of one" with scenarios {
  (first, shown) = each(("", "rejected"), ("--reason first", "rejected: first"))
  (way, again) = (each(WayOut.all), each(WayOut.all))
  ready_to(way, () => {
    expect profiles("{way.name} 2 {first}") == backed_out(2, fallback: 1)
    before = slot_files()
    expect profiles("{again.name} 2 {each("", "--reason second")}") == backed_out(2, fallback: 1)
    expect slot_files() == before
    expect status().ends_with("generation 2, {shown}\n")
  })
}

test "a reason is kept as it was typed" with scenarios {
  reason = each("x", " ", "-dark", "--help", "x".repeat(200), "é".repeat(100), "\u{a0}\u{2028}")
  with_trial(boots: 2, () => {
    expect profiles("reject 2 --reason '{reason}'") == backed_out(2, fallback: 1)
    expect status().ends_with("generation 2, rejected: {reason}\n")
  })
}

test "any other reason is a wrong command line" with scenarios {
  not_utf8 = system.decode_file_name([0xff])
  too_long = ["x".repeat(201), "é".repeat(100) + "x"]
  controls: List<Text> = ["a\nb", "a\t", "\u{1b}[2J", "\u{7f}", "\u{80}", "\u{9f}"]
  reason = each(controls + too_long + ["", not_utf8])
  way = each(WayOut.all)
  ready_to(way, () => {
    before = slot_files()
    result = profiles("{way.name} 2 --reason '{reason}'")
    expect result.exit_code == 2 and result.stdout == ""
    expect result.stderr.contains("has to be 1 to 200 bytes of UTF-8, with no control characters")
    expect slot_files() == before
  })
}

test "a slot that can't be read stops backing out, whichever generation is named" with scenarios {
  (way, side) = (each(WayOut.all), each("a", "b"))
  ready_to(way, () => {
    before = slot_files()
    main_host().edit_disk(disk => { disk.denied = ["dev/slot-{side}"] })
    expect profiles("{way.name} {each(1..=3)}") == refused(
      "nothing was changed, because slot {side} can't be read: \"dev/slot-{side}\": access is denied"
    )

    main_host().edit_disk(disk => { disk.denied = [] })
    expect slot_files() == before
  })
}

test "a store that's missing, or can't be locked, written or synced, is a file error"
    with scenarios {
  way = each(WayOut.all)
  ready_to(way, () => {
    expect run_command("other {way.name} 2")
      == CommandResult { exit_code: 2, stderr: "profiles: \"other/.\": no such file or folder\n" }
    before = slot_files()
    match each(0..3) {
      0 => main_host().edit_disk(disk => { disk.has_flock = false })
      1 => main_host().edit_disk(disk => { disk.syncs_before_failure = 0 })
      else => set_disk_fault(:full)
    }

    result = profiles("{way.name} 2")
    expect result.exit_code == 2 and result.stdout == ""
    expect slot_files() == before
  })
}

// How the other commands treat a profile that has been rejected.

// Generation 1 is confirmed, and slot b has generation 2, "dark", rejected with no reason.
fn after_rejection(scene: fn()) {
  with_confirmed(() => {
    plant("slot-b", 2, :rejected(none), "dark")
    scene()
  })
}

test "status shows a rejection, and its reason if it has one" with scenarios {
  after_rejection(() => {
    expect status() == "slot a: generation 1, confirmed\nslot b: generation 2, rejected\n"
    plant("slot-b", 2, :rejected("screen stays dark"), "dark")
    expect status()
      == "slot a: generation 1, confirmed\nslot b: generation 2, rejected: screen stays dark\n"
  })
}

test "a rejected profile isn't booted, and can't be confirmed" with scenarios {
  after_rejection(() => {
    before = slot_files()
    expect profiles("boot") == booted("good", ["booting generation 1, confirmed"])
    expect profiles("confirm 2") == refused("generation 2 was rejected, so stage it again")
    confirm(1)
    expect slot_files() == before
  })
}

test "a rejected profile isn't booted even if it's all that's left" with scenarios {
  after_rejection(() => {
    write_file("dev/slot-a", "SLOT, half written")
    expect profiles("boot") == CommandResult {
      exit_code: 1,
      stderr: "profiles: slot a is damaged\nprofiles: there's no confirmed profile to boot\n",
    }

    expect profiles("confirm 2") == refused("generation 2 was rejected, so stage it again")
    main_host().edit_disk(disk => { disk.has_flock = false })
    expect boot() == ""
  })
}

test "staging replaces a rejected profile, with the same settings too" with scenarios {
  after_rejection(() => {
    if each(false, true) { write_file("dev/slot-a", "SLOT, half written") }
    expect run_command("dev stage -", input: "dark")
      == CommandResult { stdout: "staged in slot b: generation 3, on trial, 0 of 3 boots used\n" }
    expect boot() == "dark"
    confirm(3)
  })
}

test "confirm doesn't tell of a rejection that it can't make durable" with scenarios {
  after_rejection(() => {
    main_host().edit_disk(disk => { disk.syncs_before_failure = 0 })
    expect profiles("confirm 2")
      == CommandResult { exit_code: 2, stderr: "profiles: \"dev\": the system reported an error\n" }
  })
}
