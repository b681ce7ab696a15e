// A command that fails, but may have done its work.
import server/scenarios { CommandResult, main_host }
import ./helpers { boot, plant_confirmed, profiles }
import ./main

const hint = "profiles: the change may have been made, so check status\n"

fn on_device(scene: fn()) {
  scenarios.run(main.main, autostart: false, files: [("new.conf", "new")], () => {
    plant_confirmed("slot-a", 1, "good")
    scene()
  })
}

test "a staging whose last sync fails says that it may have staged" with scenarios {
  on_device(() => {
    main_host().edit_disk(disk => { disk.syncs_before_failure = 3 })
    result = profiles("stage new.conf")
    main_host().edit_disk(disk => { disk.syncs_before_failure = none })
    expect boot() == "new"
    expect result == CommandResult {
      exit_code: 2,
      stderr: "profiles: \"dev/slot-b\": the system reported an error\n{hint}",
    }
  })
}
