// A profile with no bytes.
import server/scenarios { run_command }
import ./helpers { backed_out, plant_confirmed, profiles, refused }
import ./main

const empty = "nothing was changed, because the profile is empty"

test "a pipe that fails stages nothing, and leaves the chance to roll back" with scenarios {
  scenarios.run(main.main, autostart: false, () => {
    plant_confirmed("slot-a", 1, "older")
    plant_confirmed("slot-b", 2, "good")
    expect run_command("dev stage -", input: profiles("show 9").stdout) == refused(empty)
    expect profiles("rollback 2") == backed_out(2, fallback: 1)
  })
}
