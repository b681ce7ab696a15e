// The limit on a profile's size.
import server/scenarios { write_file }
import ./helpers { boot, plant_confirmed, profiles, refused }
import ./main

const too_large = "nothing was changed, because the profile is larger than 1048576 bytes"

test "a profile that's one byte over the limit is refused" with scenarios {
  scenarios.run(main.main, autostart: false, () => {
    plant_confirmed("slot-a", 1, "good")
    write_file("huge.conf", "x".repeat(1_048_577))
    expect profiles("stage huge.conf --boots 1") == refused(too_large)
    expect boot() == "good"
  })
}
