// Another program holds the store's lock.
import io
import server/scenarios { main_host, start_command }
import ./helpers { plant_confirmed }
import ./main

fn while_locked(shared: Bool, scene: fn()) {
  _lock = main_host().run_function(() => io.lock("dev/", shared: shared))
  scene()
}

test "a reader that keeps the lock doesn't keep the device from starting" with scenarios {
  scenarios.run(main.main, autostart: false, () => {
    plant_confirmed("slot-a", 1, "good")
    while_locked(shared: true, () => {
      process = start_command("dev boot")
      expect process.wait_for_exit(20s) == 0
      expect process.stdout() == "good"
    })
  })
}
