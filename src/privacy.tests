// Who may read the store's files.
import file_details
import server/scenarios { main_host }
import ./helpers { boot, confirm, stage }
import ./main

fn under_umask(umask: Int, scene: fn()) {
  scenarios.run(main.main, autostart: false, () => {
    main_host().edit_disk(disk => { disk.default_umask = umask })
    scene()
  })
}

fn mode(path: Path) -> Int? {
  main_host().run_function(() => file_details.metadata(path, follow: false)?.mode)
}

test "a new store and its slots are private, whatever the umask allows" with scenarios {
  under_umask(each(0o022, 0o000), () => {
    stage("password=1", boots: 1)
    expect mode("dev/slot-a") == 0o600 and mode("dev") == 0o700
    expect boot() == "password=1"
    confirm(1)
    stage("password=2", boots: 1)
    expect mode("dev/slot-a") == 0o600 and mode("dev/slot-b") == 0o600
  })
}
