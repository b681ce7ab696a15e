// Who may read the store's files.
import file_details
import io
import server/scenarios { CommandResult, main_host, run_command }
import ./devices { on_new_device }
import ./helpers { boot, confirm, names, profiles, stage }
import ./interruptions { kill_anywhere }

fn under_umask(umask: Int, scene: fn()) {
  on_new_device(() => {
    main_host().edit_disk(disk => { disk.default_umask = umask })
    scene()
  })
}

fn mode(path: Path) -> Int? {
  main_host().run_function(() => file_details.metadata(path, follow: false)?.mode)
}

fn chmod(path: Path, to: Int) { main_host().run_function(() => file_details.chmod(path, to)) }

test "a new store and its slots are private, whatever the umask allows" with scenarios {
  under_umask(each(0o022, 0o000), () => {
    stage("password=1", boots: 1)
    expect mode("dev/slot-a") == 0o600 and mode("dev") == 0o700
    expect boot() == "password=1"
    confirm(1)
    stage("password=2", boots: 1)
    expect mode("dev/slot-a") == 0o600 and mode("dev/slot-b") == 0o600
  })
}

test "the folders that are made above a store are private too" with scenarios {
  under_umask(0o000, () => {
    expect run_command("tablets/dev stage -", input: "password=1").exit_code == 0
    expect mode("tablets") == 0o700 and mode("tablets/dev") == 0o700
  })
}

test "what was shared stays shared, and a slot that's made beside it is private" with scenarios {
  (folder_mode, slot_mode) = each((0o755, 0o644), (0o2770, 0o660))
  under_umask(each(0o000, 0o077), () => {
    stage("first", boots: 1)
    chmod("dev", folder_mode)
    chmod("dev/slot-a", slot_mode)

    // These count a boot, expire the trial, replace it and confirm it, all in slot a.
    expect [boot(), boot()] == ["first", ""]
    stage("second", boots: 1)
    expect boot() == "second"
    confirm(2)

    expect run_command("dev stage -", input: "password=1")
      == CommandResult { stdout: "staged in slot b: generation 3, on trial, 0 of 3 boots used\n" }
    expect mode("dev") == folder_mode and mode("dev/slot-a") == slot_mode
    expect mode("dev/slot-b") == 0o600
  })
}

test "whatever a killed run leaves behind is private, even in a shared folder" with scenarios {
  commands = ["stage new.conf", "boot", "confirm 1", "stage new.conf"]
  killed_step = each(0..commands.size)
  under_umask(0o000, () => {
    main_host().run_function(() => io.make_folders("dev"))
    chmod("dev", 0o755)
    for command in commands[..killed_step] { expect profiles(command).exit_code == 0 }
    _ = kill_anywhere(commands[killed_step])
    for name in names() { expect mode("dev/{name}") == 0o600 }
  })
}
