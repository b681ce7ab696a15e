// Kills, power cuts, failing disks and commands that run at the same time.
import tasks
import server/scenarios { check_all_or_nothing, check_concurrent, power_loss }
import ./helpers { boot, confirm, plant_confirmed, profiles, stage, status }
import ./main

// Slot b has the last confirmed profile, generation 2. Slot a has generation 3, which has had the
// first of its two trial boots.
fn during_trial(scene: fn()) {
  scenarios.run(main.main, autostart: false, files: [("new.conf", "new")], () => {
    for (generation, settings) in [(u32(1), "older"), (u32(2), "good")] {
      stage(settings, boots: 1)
      expect boot() == settings
      confirm(generation)
    }

    stage("risky", boots: 2)
    expect boot() == "risky"
    scene()
  })
}

test "whatever fails, a confirmation happens completely or not at all" with scenarios {
  during_trial(() => check_all_or_nothing("dev confirm 3", reads: ["dev status"]))
}

test "whatever fails while staging, the confirmed profile survives" with scenarios {
  during_trial(() => {
    staging = simulate(() => profiles("stage new.conf --boots 1"))
    if staging.exit_code == 0 { power_loss() }
    first = boot()
    expect first == "new" or (first == "risky" and staging.exit_code != 0)
    expect boot() == "good"
  })
}

test "whatever fails, a device's first profile is kept once it's acknowledged" with scenarios {
  scenarios.run(main.main, autostart: false, files: [("new.conf", "new")], () => {
    if simulate(() => profiles("stage new.conf")).exit_code != 0 { stage("new", boots: 1) }
    power_loss()
    expect boot() == "new"
  })
}

test "whatever fails, a trial is never handed over more often than it allows" with scenarios {
  during_trial(() => {
    handed_over = simulate(() => [boot(), boot()])
    power_loss()
    later = [boot(), boot()]
    expect handed_over.all(settings => settings is "risky" | "good" | "")
    expect (handed_over[..] + later).count(settings => settings == "risky") <= 1
    expect later[0] is "risky" | "good" and later[1] == "good"
  })
}

test "boots at the same time can't share the trial's last boot" with scenarios {
  during_trial(() => {
    handed_over = simulate(only: [:slow], () => tasks.map_index(3, _ => boot()))
    expect handed_over.sorted() == ["good", "good", "risky"]
  })
}

table Command | arguments: Str {
  stage       | "dev stage new.conf"
  boot        | "dev boot"
  confirm     | "dev confirm 3"
  status      | "dev status"
}

test "two commands at once act as if one ran after the other" with scenarios {
  (first, second) = (each(Command.all), each(Command.all))
  during_trial(() => check_concurrent(first.arguments, second.arguments, reads: ["dev status"]))
}
