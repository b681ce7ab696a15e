// The slot of the last confirmed profile is itself damaged, or can't be read.
import crc
import server/scenarios { CommandResult, main_host, read_file_bytes, write_file }
import ./devices { with_two_confirmed }
import ./helpers { boot, booted, confirm, profiles, refused, slot_files, stage, status }

fn damage(name: Str) {
  var contents = read_file_bytes("dev/{name}") else panic("the slot has been written")
  contents[contents.size / 2] ^= 1
  write_file("dev/{name}", contents)
}

test "a damaged confirmed slot gives way to the profile before it" with scenarios {
  with_two_confirmed(() => {
    damage("slot-b")
    before = slot_files()
    expect profiles("boot")
      == booted("older", ["slot b is damaged", "booting generation 1, confirmed"])
    expect status() == "slot a: generation 1, confirmed\nslot b: damaged\n"
    expect profiles("confirm 2") == refused("generation 2 isn't on trial")
    expect slot_files() == before
  })
}

test "staging replaces the damaged slot, and spares the profile that's left" with scenarios {
  with_two_confirmed(() => {
    damage("slot-b")
    expect profiles("stage new.conf --boots 1")
      == CommandResult { stdout: "staged in slot b: generation 2, on trial, 0 of 1 boots used\n" }
    expect [boot(), boot()] == ["new", "older"]
  })
}

test "a trial beside a damaged confirmed slot gets its boots, and no more" with scenarios {
  with_two_confirmed(() => {
    stage("risky", boots: 1)
    damage("slot-b")
    expect profiles("boot")
      == booted("risky", ["slot b is damaged", "booting generation 3, on trial, 1 of 1 boots used"])
    for _ in 0..2 {
      result = profiles("boot")
      expect result.exit_code == 1 and result.stdout == ""
      expect result.stderr.starts_with("profiles: slot b is damaged\n")
    }
  })
}

test "a trial beside a damaged confirmed slot can be confirmed" with scenarios {
  with_two_confirmed(() => {
    stage("better", boots: 1)
    damage("slot-b")
    expect boot() == "better"
    confirm(3)
    stage("risky", boots: 1)
    expect [boot(), boot()] == ["risky", "better"]
  })
}

test "with both slots damaged, nothing boots until a profile is staged" with scenarios {
  with_two_confirmed(() => {
    damage("slot-a")
    damage("slot-b")
    result = profiles("boot")
    expect result.exit_code == 1 and result.stdout == ""
    expect profiles("confirm 2") == refused("generation 2 isn't on trial")
    stage("new", boots: 1)
    expect boot() == "new"
  })
}

test "a confirmed slot that can't be read is passed over, and is there later" with scenarios {
  with_two_confirmed(() => {
    main_host().edit_disk(disk => { disk.denied = ["dev/slot-b"] })
    expect profiles("boot") == booted("older", [
      "slot b can't be read: \"dev/slot-b\": access is denied",
      "booting generation 1, confirmed",
    ])

    main_host().edit_disk(disk => { disk.denied = [] })
    expect boot() == "good"
  })
}

test "a slot in an unknown format is never overwritten or superseded" with scenarios {
  with_two_confirmed(() => {
    stage("risky", boots: 1)
    body = "from the future"
    write_file("dev/slot-b", concat(["SLOT", crc.crc32c(0, body).be_bytes(), body]))
    expect boot() == "risky"
    before = slot_files()
    for command in ["stage new.conf", "confirm 3"] {
      expect profiles(command)
        == refused("nothing was changed, because slot b can't be read: its format is unknown")
    }

    expect status().ends_with("slot b: can't be read: its format is unknown\n")
    expect slot_files() == before
  })
}
