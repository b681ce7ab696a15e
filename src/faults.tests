// Kills, power cuts and failing disks.
import server/scenarios { check_all_or_nothing, power_loss }
import ./devices { Erasable, on_new_device, ready_to_erase, with_running_trial }
import ./helpers { boot, confirm, profiles, stage, status }
import ./slots { WayOut }

// This compares the slots' files, since `status` would also tell of a killed save's hidden copy.
test "whatever fails, a confirmation happens completely or not at all" with scenarios {
  with_running_trial(() => check_all_or_nothing("dev confirm 3"))
}

test "whatever fails, a profile is left as it was, or rejected with its whole reason"
    with scenarios {
  way = each(WayOut.all)
  with_running_trial(() => {
    if way is :rollback { confirm(3) }
    check_all_or_nothing("dev {way.name} 3 --reason 'screen stays dark'")
  })
}

test "whatever fails while backing out, the device starts, and keeps to what it was told"
    with scenarios {
  way = each(WayOut.all)
  with_running_trial(() => {
    if way is :rollback { confirm(3) }
    told = simulate(() => profiles("{way.name} 3")).stdout
    power_loss()
    first = boot()
    expect first == "good" or (first == "risky" and told == "")
    expect boot() == if way is :reject { "good" } else { first }
  })
}

test "whatever fails, a slot is left as it was, or empty" with scenarios {
  ready_to_erase(each(Erasable.all), side => {
    check_all_or_nothing("dev erase {side}", reads: ["dev status", "dev show 2", "dev show 3"])
  })
}

test "whatever fails while erasing, the device starts, and keeps to what it was told"
    with scenarios {
  held = each(Erasable.all)
  ready_to_erase(held, side => {
    told = simulate(() => profiles("erase {side}")).stdout
    power_loss()
    if told != "" { expect status().contains("slot {side}: empty\n") }
    first = boot()
    match held {
      :trial => expect first == "good" or (first == "risky" and told == "")
      :superseded => expect first == "risky"
      :damaged => expect first == "good"
    }
  })
}

test "whatever fails while staging, the confirmed profile survives" with scenarios {
  with_running_trial(() => {
    staging = simulate(() => profiles("stage new.conf --boots 1"))
    if staging.exit_code == 0 { power_loss() }
    first = boot()
    expect first == "new" or (first == "risky" and staging.exit_code != 0)
    expect boot() == "good"
  })
}

test "whatever fails, a device's first profile is kept once it's acknowledged" with scenarios {
  on_new_device(() => {
    if simulate(() => profiles("stage new.conf")).exit_code != 0 { stage("new", boots: 1) }
    power_loss()
    expect boot() == "new"
  })
}

test "whatever fails, a trial is never handed over more often than it allows" with scenarios {
  with_running_trial(() => {
    handed_over = simulate(() => [boot(), boot()])
    power_loss()
    later = [boot(), boot()]
    expect handed_over.all(settings => settings is "risky" | "good" | "")
    expect (handed_over[..] + later).count(settings => settings == "risky") <= 1
    expect later[0] is "risky" | "good" and later[1] == "good"
  })
}
