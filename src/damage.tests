// A slot is damaged, or can't be read. slot.tests has which bytes count as damage.
import crc
import sim
import system { FakeDisk }
import server/scenarios { CommandResult, main_host, read_file_bytes, run_command, write_file }
import ./devices { on_new_device, with_trial, with_two_confirmed }
import ./helpers { boot, booted, confirm, profiles, refused, slot_files, stage, status }
import ./slot { Profile, State, Trial }
import ./slots { Side, Slots }
import ./store

test "a slot is empty only if its file is missing"
    with Fs, Disk, FileInfo, FileControl = FakeDisk.new() {
  Fs.files["dev/slot-a"] = []
  expect store.inspect("dev").found == Slots { a: :damaged, b: :empty }

  Fs.files["dev/slot-b/stray"] = []
  expect store.inspect("dev").found.b is :unreadable(_)
  expect store.stage("dev", "new".bytes, 1) fails slots.Refusal.unreadable_slot(:b, _)
}

test "a half-written slot is passed over" with scenarios {
  with_trial(boots: 2, () => {
    whole = read_file_bytes("dev/slot-b") else panic("it was just staged")
    for size in 0..whole.size {
      write_file("dev/slot-b", whole[..size])
      expect profiles("boot")
        == booted("good", ["slot b is damaged", "booting generation 1, confirmed"])
    }
  })
}

test "a new device with a torn slot gets going, though its first trial expires" with scenarios {
  on_new_device(() => {
    write_file("first.conf", "brightness=60\n")
    write_file("dev/slot-a", "SLOT, half written")
    expect profiles("stage first.conf --boots 1")
      == CommandResult { stdout: "staged in slot a: generation 1, on trial, 0 of 1 boots used\n" }
    expect profiles("confirm 1") == refused("generation 1 hasn't been booted yet")
    expect profiles("boot")
      == booted("brightness=60\n", ["booting generation 1, on trial, 1 of 1 boots used"])
    expect profiles("boot") == CommandResult {
      exit_code: 1,
      stderr: "profiles: generation 1 has used up its trial boots\n"
        + "profiles: there's no confirmed profile to boot\n",
    }

    expect profiles("confirm 1") == refused("generation 1 has expired, so stage it again")
    expect run_command("dev stage - --boots 1", input: "brightness=70\n")
      == CommandResult { stdout: "staged in slot a: generation 2, on trial, 0 of 1 boots used\n" }
    expect profiles("boot")
      == booted("brightness=70\n", ["booting generation 2, on trial, 1 of 1 boots used"])
    confirm(2)
  })
}

test "a slot that can't be read doesn't stop a boot" with scenarios {
  with_trial(boots: 1, () => {
    main_host().edit_disk(disk => { disk.denied = ["dev/slot-b"] })
    expect profiles("boot") == booted("good", [
      "slot b can't be read: \"dev/slot-b\": access is denied",
      "booting generation 1, confirmed",
    ])
  })
}

test "a slot that can't be read stops staging" with scenarios {
  with_two_confirmed(() => {
    main_host().edit_disk(disk => { disk.denied = ["dev/slot-b"] })
    expect profiles("stage new.conf") == refused(
      "nothing was changed, because slot b can't be read: \"dev/slot-b\": access is denied"
    )

    main_host().edit_disk(disk => { disk.denied = [] })
    expect status() == "slot a: generation 1, superseded\nslot b: generation 2, confirmed\n"
  })
}

// The slot of the last confirmed profile is the one that's lost.

fn damage(name: Str) {
  var contents = read_file_bytes("dev/{name}") else panic("the slot has been written")
  contents[contents.size / 2] ^= 1
  write_file("dev/{name}", contents)
}

test "a damaged confirmed slot gives way to the profile before it" with scenarios {
  with_two_confirmed(() => {
    damage("slot-b")
    before = slot_files()
    expect profiles("boot")
      == booted("older", ["slot b is damaged", "booting generation 1, confirmed"])
    expect status() == "slot a: generation 1, confirmed\nslot b: damaged\n"
    expect profiles("confirm 2") == refused("generation 2 isn't on trial")
    expect slot_files() == before
  })
}

test "staging replaces the damaged slot, and spares the profile that's left" with scenarios {
  with_two_confirmed(() => {
    damage("slot-b")
    expect profiles("stage new.conf --boots 1")
      == CommandResult { stdout: "staged in slot b: generation 2, on trial, 0 of 1 boots used\n" }
    expect [boot(), boot()] == ["new", "older"]
  })
}

test "a trial beside a damaged confirmed slot gets its boots, and no more" with scenarios {
  with_two_confirmed(() => {
    stage("risky", boots: 1)
    damage("slot-b")
    expect profiles("boot")
      == booted("risky", ["slot b is damaged", "booting generation 3, on trial, 1 of 1 boots used"])
    for _ in 0..2 {
      result = profiles("boot")
      expect result.exit_code == 1 and result.stdout == ""
      expect result.stderr.starts_with("profiles: slot b is damaged\n")
    }
  })
}

test "a trial beside a damaged confirmed slot can be confirmed" with scenarios {
  with_two_confirmed(() => {
    stage("better", boots: 1)
    damage("slot-b")
    expect boot() == "better"
    confirm(3)
    stage("risky", boots: 1)
    expect [boot(), boot()] == ["risky", "better"]
  })
}

test "with both slots damaged, nothing boots until a profile is staged" with scenarios {
  with_two_confirmed(() => {
    damage("slot-a")
    damage("slot-b")
    result = profiles("boot")
    expect result.exit_code == 1 and result.stdout == ""
    expect profiles("confirm 2") == refused("generation 2 isn't on trial")
    stage("new", boots: 1)
    expect boot() == "new"
  })
}

test "a confirmed slot that can't be read is passed over, and is there later" with scenarios {
  with_two_confirmed(() => {
    main_host().edit_disk(disk => { disk.denied = ["dev/slot-b"] })
    expect profiles("boot") == booted("older", [
      "slot b can't be read: \"dev/slot-b\": access is denied",
      "booting generation 1, confirmed",
    ])

    main_host().edit_disk(disk => { disk.denied = [] })
    expect boot() == "good"
  })
}

test "a slot in an unknown format is never overwritten or superseded" with scenarios {
  with_two_confirmed(() => {
    stage("risky", boots: 1)
    body = "from the future"
    write_file("dev/slot-b", concat(["SLOT", crc.crc32c(0, body).be_bytes(), body]))
    expect boot() == "risky"
    before = slot_files()
    for command in ["stage new.conf", "confirm 3"] {
      expect profiles(command)
        == refused("nothing was changed, because slot b can't be read: its format is unknown")
    }

    expect status().ends_with("slot b: can't be read: its format is unknown\n")
    expect slot_files() == before
  })
}

// A damaged slot that's far larger than any profile. slow/memory.py measures the real program.

const large = 8_000_000

type Damage = grown | grown_trial | bit_flipped | cut_short | zeroed | erased_flash
type Command = boot | boot_without_lock | status | show | confirm | reject | stage | erase

fn whole_slot(generation: u32, settings: List<u8>, state: State = :confirmed) -> List<u8> {
  slot.encode(Profile { generation, state, settings: Frozen.of(settings) })
}

// If it were whole, each of these would be the profile to boot.
fn damaged_slot(how: Damage, size: Int) -> List<u8> {
  state: State = if how is :grown_trial {
    :trial(Trial { boots_used: 0, boots_allowed: 1 })
  } else {
    :confirmed
  }

  settings = List.filled(if how is :grown | :grown_trial { 1 } else { size }, u8('x'))
  var contents = whole_slot(2, settings, state)
  match how {
    :grown | :grown_trial => contents.grow_by(size, 0)
    :bit_flipped => contents[contents.size - 1] ^= 1
    :cut_short => contents.truncate(contents.size - 1)
    :zeroed => contents = List.filled(size, u8(0))
    :erased_flash => contents = List.filled(size, u8(255))
  }

  contents
}

fn expect_taken_for_damage(command: Command, side: Side) {
  match command {
    :boot | :boot_without_lock => {
      startup = store.boot("dev")
      expect startup.found.at(side) == :damaged
      expect startup.chosen?.profile.generation == 1
      expect startup.chosen?.profile.settings.utf8_lossy() == "good"
    }
    :status => expect store.inspect("dev").found.at(side) == :damaged
    :show => expect store.show("dev", 2) fails slots.Refusal.in_neither_slot(2)
    :confirm => expect store.confirm("dev", 2) fails slots.Refusal.not_on_trial(2)
    :reject => expect store.back_out("dev", :reject, 2, none) fails slots.Refusal.not_on_trial(2)
    :stage => expect store.stage("dev", "new".bytes, 1).side == side
    :erase => store.erase("dev", side)
  }
}

test "no command takes a large damaged slot into memory, however it was damaged"
    with Fs, Disk, FileInfo, FileControl = FakeDisk.new() {
  side = each(Side.all)
  Fs.files["dev/slot-{side.other().name}"] = whole_slot(1, "good".bytes)
  Fs.files["dev/slot-{side.name}"] = damaged_slot(each(Damage.all), large)
  command = each(Command.all)
  Fs.has_flock = command is not :boot_without_lock
  expect sim.bytes_allocated(() => expect_taken_for_damage(command, side)) < large / 2
}

type Extra = Int where 0 <= it <= 1_000_000

test "a slot over the size limit is damaged if any byte is wrong, and otherwise isn't" (
  extra: Extra,
  at: u32,
) with Fs, Disk, FileInfo, FileControl = FakeDisk.new() {
  settings = List.filled_by(1_048_577 + extra, index => u8(index % 251))
  var contents = whole_slot(2, settings)
  Fs.files["dev/slot-a"] = contents
  expect store.show("dev", 2).value == settings

  contents[Int(at) % contents.size] ^= 1
  Fs.files["dev/slot-a"] = contents
  expect store.inspect("dev").found.a == :damaged
}

test "a large slot that's whole but in an unknown format isn't taken for damage"
    with Fs, Disk, FileInfo, FileControl = FakeDisk.new() {
  body = List.filled(large, u8('x'))
  Fs.files["dev/slot-a"] = concat(["SLOT", crc.crc32c(0, body).be_bytes(), body])
  expect store.inspect("dev").found.a == :unreadable("its format is unknown")
}

const max_large_read_calls = 120

// Otherwise `stage` would write over it.
test "a large slot is never taken for damaged or empty because a read failed"
    with Fs, Disk, FileInfo, FileControl = FakeDisk.new() {
  Fs.files["dev/slot-a"] = whole_slot(2, List.filled(1_200_000, u8('x')))
  call = each(0..=max_large_read_calls)
  Fs.failing_calls = [call]
  inspection = store.inspect("dev") catch _ { return }
  expect inspection.found.a is :holds(_) | :unreadable(_)

  // So no call was left out.
  if call == max_large_read_calls { expect not Fs.failing_calls.is_empty() }
}
