// A slot's file is a link, to the other slot or to some other file.
import file_details
import io
import system { FakeDisk }
import server/scenarios { main_host }
import ./devices { on_new_device, with_trial }
import ./helpers { boot, erased, expect_refusal, names, plant_confirmed, profiles }
import ./slot_files
import ./slots { Side }
import ./store
import ./store_helpers { confirmed_settings, try_out }

test "staging doesn't overwrite the confirmed profile that slot a links to"
    with Fs, Disk, FileInfo, FileControl = FakeDisk.new() {
  store.confirm("dev", try_out("good"))
  io.rename("dev/slot-a", "dev/slot-b")
  file_details.make_symlink("slot-b", "dev/slot-a")
  expect store.stage("dev", "risky".bytes, 1) fails slots.Refusal.linked_slots
  expect confirmed_settings() == "good"
}

type Link = symbolic | symbolic_chain | hard

test "however one slot is linked to the other, a trial falls back to the confirmed profile"
    with Fs, Disk, FileInfo, FileControl = FakeDisk.new() {
  store.confirm("dev", try_out("good"))
  side = each(Side.all)
  (file, link) = (slot_files.slot_path("dev", side), slot_files.slot_path("dev", side.other()))
  if side is :b { io.rename(link, file) }
  target: Path = if side is :a { "slot-a" } else { "slot-b" }
  match each(Link.all) {
    :symbolic => file_details.make_symlink(target, link)
    :symbolic_chain => {
      file_details.make_symlink(target, "dev/alias")
      file_details.make_symlink("alias", link)
    }
    :hard => file_details.make_hard_link(file, link)
  }

  _ = store.stage("dev", "risky".bytes, 1) catch _ {}
  _ = store.boot("dev")
  expect store.boot("dev").chosen?.profile.settings.utf8_lossy() == "good"
}

test "slots that are links to one file aren't erased" with scenarios {
  on_new_device(() => {
    plant_confirmed("slot-b", 1, "good")
    if each(true, false) {
      main_host().run_function(() => file_details.make_symlink("slot-b", "dev/slot-a"))
    } else {
      main_host().run_function(() => file_details.make_hard_link("dev/slot-b", "dev/slot-a"))
    }

    expect_refusal(
      "erase a",
      "nothing was changed, because slot a holds the last confirmed profile",
    )
    expect_refusal("erase b", "nothing was changed, because one slot is a link to the other")
    expect boot() == "good"
  })
}

test "a slot that's a link isn't called empty while its settings are still there" with scenarios {
  with_trial(boots: 2, () => {
    main_host().run_function(() => {
      io.rename("dev/slot-b", "dev/moved")
      file_details.make_symlink("moved", "dev/slot-b")
    })

    result = profiles("erase b")
    expect result.exit_code == 2 and result.stdout == "" and result.stderr.contains("link")
    expect names() == ["moved", "slot-a", "slot-b"]

    main_host().run_function(() => io.remove("dev/moved"))
    expect profiles("erase b") == erased("b")
    expect names() == ["slot-a"]
  })
}

test "a slot that's a link out of the folder can't be read, so it isn't erased" with scenarios {
  with_trial(boots: 2, () => {
    main_host().run_function(() => {
      io.rename("dev/slot-b", "moved")
      file_details.make_symlink("../moved", "dev/slot-b")
    })

    result = profiles("erase b")
    expect result.exit_code == 1 and result.stdout == ""
    expect result.stderr.contains("nothing was changed, because slot b can't be read")
    expect names() == ["slot-a", "slot-b"]
  })
}
