// Commands that run at the same time.
//
// `check_concurrent` pauses its first command for longer than a boot waits for the lock. So the
// tests that use it never give it a boot as the second, and those pairs have tests of their own.
import tasks
import server/scenarios { check_concurrent }
import ./devices { Erasable, ready_to_erase, with_running_trial }
import ./helpers { backed_out, boot, confirm, erased, profiles, status }
import ./interruptions { stall_anywhere }
import ./slots { WayOut }

test "boots at the same time can't share the trial's last boot" with scenarios {
  with_running_trial(() => {
    handed_over = simulate(only: [:slow], () => tasks.map_index(3, _ => boot()))
    expect handed_over.sorted() == ["good", "good", "risky"]
  })
}

table Command | arguments: Str {
  stage       | "stage new.conf"
  boot        | "boot"
  confirm     | "confirm 3"
  status      | "status"
}

test "two commands at once act as if one ran after the other" with scenarios {
  (first, second) = (each(Command.all), each(Command.all))

  // "a boot takes its turn with a command that stalls for less than 5 s" has these pairs.
  if second is :boot { return }
  with_running_trial(() => {
    check_concurrent("dev {first.arguments}", "dev {second.arguments}", reads: ["dev status"])
  })
}

test "backing out takes its turn with each other command" with scenarios {
  set_time_limit(120s)
  way = each(WayOut.all)
  back_out = "dev {way.name} 3 --reason mine"
  other = each(
    Command.all.map(command => "dev {command.arguments}")
      + ["dev reject 3 --reason theirs", "dev rollback 3 --reason theirs", "dev show 3"]
  )

  with_running_trial(() => {
    if way is :rollback { confirm(3) }

    // "a boot starts while backing out stalls" has the pairs that end in a boot.
    if other == "dev boot" or each(true, false) {
      check_concurrent(other, back_out, reads: ["dev status"])
    } else {
      check_concurrent(back_out, other, reads: ["dev status"])
    }
  })
}

test "erasing takes its turn with each other command" with scenarios {
  set_time_limit(120s)
  (held, other) = each(
    (Erasable.trial, "dev stage new.conf"),
    (Erasable.trial, "dev boot"),
    (Erasable.trial, "dev confirm 3"),
    (Erasable.trial, "dev reject 3"),
    (Erasable.trial, "dev show 3"),
    (Erasable.superseded, "dev rollback 3"),
    (Erasable.superseded, "dev erase a"),
    (Erasable.superseded, "dev status"),
  )

  ready_to_erase(held, side => {
    // "a boot starts while erasing stalls" has the pair that ends in a boot.
    if other == "dev boot" or each(true, false) {
      check_concurrent(other, "dev erase {side}", reads: ["dev status"])
    } else {
      check_concurrent("dev erase {side}", other, reads: ["dev status"])
    }
  })
}

test "a boot takes its turn with a command that stalls for less than 5 s" with scenarios {
  first = each(Command.all)
  with_running_trial(() => {
    before = status()
    (stalled, some(booted)) =
      stall_anywhere(first.arguments, 4s, () => profiles("boot")) else return
    expect stalled.exit_code == 0 and booted.exit_code == 0
    after = status()
    [slot_a, slot_b] = after.lines() else panic("there's a line for each slot")
    expect slot_b
      == "slot b: generation 2, {if first is :confirm { "superseded" } else { "confirmed" }}"
    match first {
      :stage => {
        expect stalled.stdout == "staged in slot a: generation 4, on trial, 0 of 3 boots used\n"
        expect (booted.stdout, slot_a) is (
          "new",
          "slot a: generation 4, on trial, 1 of 3 boots used",
        ) | ("risky", "slot a: generation 4, on trial, 0 of 3 boots used")
      }
      :boot => {
        expect [stalled.stdout, booted.stdout].sorted() == ["good", "risky"]
        expect slot_a == "slot a: generation 3, expired without being confirmed"
      }
      :confirm => {
        expect stalled.stdout == "generation 3 is confirmed\n" and booted.stdout == "risky"
        expect slot_a == "slot a: generation 3, confirmed"
      }
      :status => {
        expect (stalled.stdout == before or stalled.stdout == after) and booted.stdout == "risky"
        expect slot_a == "slot a: generation 3, on trial, 2 of 2 boots used"
      }
    }
  })
}

test "a boot starts while backing out stalls, and never undoes the rejection" with scenarios {
  (way, stall) = (each(WayOut.all), each(4s, 1m))
  with_running_trial(() => {
    if way is :rollback { confirm(3) }
    (stalled, some(booted)) =
      stall_anywhere("{way.name} 3", stall, () => profiles("boot")) else return
    expect stalled == backed_out(3, fallback: 2)
    expect booted.exit_code == 0 and booted.stdout is "risky" | "good"
    expect status() == "slot a: generation 3, rejected\nslot b: generation 2, confirmed\n"
    expect boot() == "good"
  })
}

test "a boot starts while erasing stalls, and never brings the trial back" with scenarios {
  stall = each(4s, 1m)
  with_running_trial(() => {
    (stalled, some(booted)) = stall_anywhere("erase a", stall, () => profiles("boot")) else return
    expect stalled == erased("a")
    expect booted.exit_code == 0 and booted.stdout is "risky" | "good"
    expect status() == "slot a: empty\nslot b: generation 2, confirmed\n"
  })
}
