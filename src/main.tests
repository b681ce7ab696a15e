// These tests run the real main on a simulated machine.
import server/scenarios { CommandResult, main_host, read_file_bytes, run_command, start_command }
import ./helpers { plant_confirmed, profiles, refused, stage, status }

fn on_device(scene: fn()) {
  scenarios.run(main, autostart: false, files: [("new.conf", "wifi=on\n")], scene)
}

test "staging makes the store, and puts the profile on trial" with scenarios {
  on_device(() => {
    expect profiles("stage new.conf")
      == CommandResult { stdout: "staged in slot a: generation 1, on trial, 0 of 3 boots used\n" }
    expect status() == "slot a: generation 1, on trial, 0 of 3 boots used\nslot b: empty\n"
  })
}

test "one trial after another leaves the confirmed slot's file alone" with scenarios {
  on_device(() => {
    plant_confirmed("slot-a", 1, "good")
    before = read_file_bytes("dev/slot-a")
    for _ in 0..3 { stage("risky", boots: 2) }
    expect read_file_bytes("dev/slot-a") == before
    expect status()
      == "slot a: generation 1, confirmed\nslot b: generation 4, on trial, 0 of 2 boots used\n"
  })
}

test "a slot that can't be read stops staging" with scenarios {
  on_device(() => {
    plant_confirmed("slot-a", 1, "older")
    plant_confirmed("slot-b", 2, "good")
    main_host().edit_disk(disk => { disk.denied = ["dev/slot-b"] })
    expect profiles("stage new.conf") == refused(
      "nothing was changed, because slot b can't be read: \"dev/slot-b\": access is denied"
    )

    main_host().edit_disk(disk => { disk.denied = [] })
    expect status() == "slot a: generation 1, superseded\nslot b: generation 2, confirmed\n"
  })
}

test "a mistake on the command line exits with 2, and makes no store" with scenarios {
  on_device(() => {
    expect profiles("stage x")
      == CommandResult { exit_code: 2, stderr: "profiles: \"x\": no such file or folder\n" }
    expect profiles("stage new.conf --boots 0").exit_code == 2
    expect profiles("status")
      == CommandResult { exit_code: 2, stderr: "profiles: \"dev/\": no such file or folder\n" }
    expect run_command("--help").stdout.contains("usage")
  })
}

test "output that's lost exits with 3" with scenarios {
  on_device(() => {
    process = start_command("dev stage new.conf")
    process.close_output()
    expect process.wait_for_exit(1m) == 3
  })
}
