// Reporting and erasing what commands left behind when they were killed.
import file_details
import server/scenarios { CommandResult, main_host, power_loss, run_command, write_file }
import ./devices { on_new_device, with_confirmed, with_trial }
import ./helpers { backed_out, boot, erased, names, plant_confirmed, profiles, stage, status }
import ./interruptions { fail_anywhere, kill_anywhere, kill_until }

const notice = "a killed command left a hidden copy of some settings, which erase clears\n"

// Kills a staging once it has made its hidden file, and returns that file's name.
fn leave_leftover() -> Text {
  kill_until("stage new.conf", () => hidden_name() is not none)
  hidden_name() else panic("it was just seen")
}

fn hidden_name() -> Text? { names().first_where(name => name.starts_with(".")) }

test "wherever a command was killed, erase leaves nothing of the slot" with scenarios {
  commands = ["stage new.conf", "boot", "confirm 2", "rollback 2"]
  killed_step = each(0..commands.size)
  with_confirmed(() => {
    for command in commands[..killed_step] { expect profiles(command).exit_code == 0 }
    if not kill_anywhere(commands[killed_step]) { return }

    // This doesn't look at the store, since a status would sync it.
    (side, kept) = if profiles("erase b") == erased("b") {
      ("b", "slot-a")
    } else {
      ("a", "slot-b")
    }

    if side == "a" {
      expect killed_step >= 2 and profiles("erase a") == erased("a")
    }

    expect names() == [kept]
    power_loss()
    expect names() == [kept]
    expect boot() == if side == "b" { "good" } else { "new" }
  })
}

test "settings that were first staged to the other slot leave no copy either" with scenarios {
  with_confirmed(() => {
    plant_confirmed("slot-b", 2, "typo")
    leftover = leave_leftover()
    expect profiles("rollback 2") == backed_out(2, fallback: 1)
    stage("new", boots: 1)
    expect leftover.contains("slot-a") and names().has(leftover)
    expect profiles("erase b") == erased("b")
    expect names() == ["slot-a"]
  })
}

test "a leftover is removed even if it can't be opened, as another user's can't" with scenarios {
  with_confirmed(() => {
    leftover = leave_leftover()
    main_host().run_function(() => file_details.chmod("dev/{leftover}", 0))
    expect profiles("erase b") == erased("b")
    expect names() == ["slot-a"]
  })
}

test "a leftover that can't be removed is a file error, and the slot stays" with scenarios {
  with_trial(boots: 1, () => {
    before = status()
    leftover = leave_leftover()
    main_host().edit_disk(disk => { disk.denied = ["dev/{leftover}"] })
    result = profiles("erase b")
    expect result.exit_code == 2 and result.stdout == ""
    expect not result.stderr.contains("the change may have been made")
    expect status() == before + notice
  })
}

test "an erase that's killed never leaves the slot empty with a copy beside it" with scenarios {
  with_trial(boots: 1, () => {
    _ = leave_leftover()
    if not kill_anywhere("erase b") { return }
    if each(true, false) { power_loss() }
    if status().contains("slot b: empty\n") { expect names() == ["slot-a"] }
  })
}

test "a refusal removes nothing, and erase leaves other people's files alone" with scenarios {
  with_confirmed(() => {
    leftover = leave_leftover()
    others: List<Text> = [leftover.replace("slot-b", "notes"), ".slot-b.swp", "slot-b.bak"]
    for name in others { write_file("dev/{name}", "not the store's") }
    before = names()
    expect profiles("erase a").exit_code == 1
    expect names() == before
    expect profiles("erase b") == erased("b")
    expect names() == (others + ["slot-a"]).sorted()
    expect status() == "slot a: generation 1, confirmed\nslot b: empty\n"
  })
}

test "every spelling of the folder is cleared of leftovers" with scenarios {
  folder = each("dev", "./dev", "dev/../dev", "/here/./dev") + each("", "/", "/.", "/./.")
  with_trial(boots: 1, () => {
    _ = leave_leftover()
    expect run_command("{folder} erase b") == erased("b")
    expect names() == ["slot-a"]
  })
}

test "status tells of a killed staging's copy, until erase clears it" with scenarios {
  with_confirmed(() => {
    _ = leave_leftover()
    slots = "slot a: generation 1, confirmed\nslot b: empty\n"
    expect profiles("status") == CommandResult { stdout: slots + notice }
    expect profiles("erase b") == erased("b")
    expect status() == slots
  })
}

test "wherever a command was killed, status tells of any file that it left" with scenarios {
  commands = ["stage new.conf", "boot", "confirm 2", "rollback 2", "erase b"]
  killed_step = each(0..commands.size)
  with_confirmed(() => {
    for command in commands[..killed_step] { expect profiles(command).exit_code == 0 }
    if not kill_anywhere(commands[killed_step]) { return }
    if each(true, false) { power_loss() }

    before = names()
    has_stray_file = before.any(name => name is not "slot-a" | "slot-b")
    result = profiles("status")
    expect result.exit_code == 0 and result.stderr == "" and names() == before
    expect result.stdout.lines()[2..] == if has_stray_file { notice.lines() } else { [] }
  })
}

test "whichever file call fails, status tells of a leftover, or warns that it can't tell"
    with scenarios {
  with_confirmed(() => {
    _ = leave_leftover()
    result = fail_anywhere("status")
    if result.stderr.contains("there may be a hidden copy of some settings") {
      expect result.exit_code == 0
      expect result.stdout == "slot a: generation 1, confirmed\nslot b: empty\n"
    } else if result.exit_code == 0 {
      expect result.stdout.ends_with(notice)
    } else {
      expect result.exit_code == 2 and result.stdout == "" and result.stderr.contains("\"dev/.\"")
    }
  })
}

test "a new store that has a leftover refuses an empty profile, and is cleared" with scenarios {
  on_new_device(() => {
    expect run_command("dev stage -").exit_code == 1 and profiles("status").exit_code == 2
    write_file("good.conf", "wifi=guest\n")
    write_file("blank.conf", "")
    write_file("dev/.slot-b.afbb24ff5900af22.saving~", "SLOT half written, password=hun")
    write_file("dev/notes.txt", "lent out on Monday\n")
    trial = "slot a: generation 1, on trial, 0 of 3 boots used\n"
    expect profiles("stage good.conf") == CommandResult { stdout: "staged in {trial}" }
    expect profiles("stage blank.conf").exit_code == 1
    expect status() == "{trial}slot b: empty\n{notice}"
    expect profiles("erase b") == erased("b")
    expect status() == "{trial}slot b: empty\n"
    expect run_command("dev stage -", input: "\n")
      == CommandResult { stdout: "staged in slot a: generation 2, on trial, 0 of 3 boots used\n" }
  })
}
