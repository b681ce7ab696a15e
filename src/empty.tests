// A profile with no bytes.
import server/scenarios { main_host, run_command, write_file }
import ./devices { on_new_device, with_two_confirmed }
import ./helpers {
  backed_out, boot, booted, confirm, expect_refusal, plant, profiles, refused, stage,
}
import ./slot { Trial }

const empty = "nothing was changed, because the profile is empty"

test "a pipe that fails stages nothing, and leaves the chance to roll back" with scenarios {
  with_two_confirmed(() => {
    expect run_command("dev stage -", input: profiles("show 9").stdout) == refused(empty)
    expect profiles("rollback 2") == backed_out(2, fallback: 1)
  })
}

test "no bytes are refused, and neither make a folder nor replace a trial" with scenarios {
  command = "stage {each("-", "blank.conf", "/dev/null")}"
  on_new_device(() => {
    write_file("blank.conf", "")
    expect profiles(command) == refused(empty)
    expect not main_host().edit_disk(disk => disk.is_folder("dev"))

    stage("earlier", boots: 1)
    expect_refusal(command, empty)
  })
}

test "one byte is enough" with scenarios {
  settings = each("\n", " ", "\0")
  on_new_device(() => {
    write_file("new.conf", settings)
    expect run_command("dev stage {each("-", "new.conf")}", input: settings).exit_code == 0
    expect boot() == settings
  })
}

test "an empty profile that's already in a slot boots, confirms and is fallen back to"
    with scenarios {
  on_new_device(() => {
    plant("slot-a", 1, :trial(Trial { boots_used: 0, boots_allowed: 1 }), "")
    expect profiles("boot") == booted("", ["booting generation 1, on trial, 1 of 1 boots used"])
    confirm(1)
    stage("risky", boots: 1)
    expect profiles("reject 2") == backed_out(2, fallback: 1)
    expect profiles("boot") == booted("", ["booting generation 1, confirmed"])
  })
}
