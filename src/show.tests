// Reading a profile's settings without booting it.
import server/scenarios { CommandResult, main_host, write_file }
import ./devices { on_new_device }
import ./helpers { boot, plant, plant_confirmed, profiles, refused, slot_files, stage }
import ./slot { State, Trial }

test "show prints either slot's settings, whatever their state, and changes nothing"
    with scenarios {
  trial = State.trial(Trial { boots_used: 0, boots_allowed: 1 })
  state = each(trial, :confirmed, :expired, :rejected("too dark"))
  settings = each("", "no line ending", "two\r\nlines\n")
  on_new_device(() => {
    plant_confirmed("slot-a", 4_294_967_295, "older")
    plant("slot-b", 0, state, settings)
    before = slot_files()
    expect profiles("show 4294967295") == CommandResult { stdout: "older" }
    expect profiles("show 0") == CommandResult { stdout: settings }
    expect profiles("show 1") == refused("generation 1 isn't in either slot")
    expect slot_files() == before
  })
}

test "showing a trial uses none of its boots, and doesn't make it confirmable" with scenarios {
  on_new_device(() => {
    stage("risky", boots: 1)
    expect profiles("show 1").stdout == "risky"
    expect profiles("confirm 1") == refused("generation 1 hasn't been booted yet")
    expect boot() == "risky"
  })
}

test "show passes over a slot that's damaged or can't be read" with scenarios {
  (kept, lost) = each(("slot-a", "slot-b"), ("slot-b", "slot-a"))
  on_new_device(() => {
    plant_confirmed(kept, 1, "older")
    plant_confirmed(lost, 2, "good")
    if each(true, false) {
      write_file("dev/{lost}", "SLOT, half written")
    } else {
      main_host().edit_disk(disk => { disk.denied = ["dev/{lost}"] })
    }

    expect profiles("show 1") == CommandResult { stdout: "older" }
    expect profiles("show 2") == refused("generation 2 isn't in either slot")
  })
}

test "show makes no store" with scenarios {
  on_new_device(() => {
    expect profiles("show 1")
      == CommandResult { exit_code: 2, stderr: "profiles: \"dev/.\": no such file or folder\n" }
  })
}
