// The states that a scenario starts from. Each helper runs the scene on a simulated machine that
// has the real main installed, and a file new.conf that holds "new". The store is in dev/.
import server/scenarios { write_file }
import ./helpers { boot, confirm, plant_confirmed, stage }
import ./main

// There's no store yet.
pub fn on_new_device(scene: fn()) {
  scenarios.run(main.main, autostart: false, files: [("new.conf", "new")], scene)
}

// Slot a: generation 1, "good", confirmed.
// Slot b: empty.
pub fn with_confirmed(scene: fn()) {
  on_new_device(() => {
    plant_confirmed("slot-a", 1, "good")
    scene()
  })
}

// Slot a: generation 1, "good", confirmed.
// Slot b: generation 2, "risky", on trial, with none of its boots used.
pub fn with_trial(boots: Int, scene: fn()) {
  with_confirmed(() => {
    stage("risky", boots)
    scene()
  })
}

// Slot a: generation 1, "older", superseded.
// Slot b: generation 2, "good", confirmed.
pub fn with_two_confirmed(scene: fn()) {
  on_new_device(() => {
    plant_confirmed("slot-a", 1, "older")
    plant_confirmed("slot-b", 2, "good")
    scene()
  })
}

// Slot a: generation 3, "risky", on trial, with 1 of its 2 boots used.
// Slot b: generation 2, "good", confirmed.
// Real commands wrote both, so they're just as durable as those commands made them.
pub fn with_running_trial(scene: fn()) {
  on_new_device(() => {
    for (generation, settings) in [(u32(1), "older"), (u32(2), "good")] {
      stage(settings, boots: 1)
      expect boot() == settings
      confirm(generation)
    }

    stage("risky", boots: 2)
    expect boot() == "risky"
    scene()
  })
}

pub type Erasable = trial | superseded | damaged

// Goes on from `with_running_trial` until a slot holds this, and passes the scene that slot. The
// other one has the last confirmed profile.
pub fn ready_to_erase(held: Erasable, scene: fn(Str)) {
  with_running_trial(() => {
    if held is :superseded { confirm(3) }
    if held is :damaged { write_file("dev/slot-a", "SLOT half written, password=hun") }
    scene(if held is :superseded { "b" } else { "a" })
  })
}
