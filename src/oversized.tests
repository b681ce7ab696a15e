// A damaged slot that's far larger than any profile. slow/memory.py measures the real program.
import crc
import io
import sim
import system { FakeDisk }
import ./slot { Profile }
import ./slots { Side }
import ./store

with Fs, Disk, FileInfo, FileControl = FakeDisk.new()

const large = 8_000_000

// Slot a has generation 1, which is confirmed, and slot b has a trial.
fn start_trial() {
  _ = store.stage("dev", "good".bytes, 1)
  _ = store.boot("dev")
  store.confirm("dev", 1)
  _ = store.stage("dev", "risky".bytes, 1)
}

test "a boot passes over a slot that has grown, without taking it into memory" {
  start_trial()
  io.open_to_write("dev/slot-b").resize(large)
  allocated = sim.bytes_allocated(() => {
    startup = store.boot("dev")
    expect startup.found.b == :damaged and startup.chosen?.profile.generation == 1
  })

  expect allocated < large / 2
}

type Damage = grown | bit_flipped | cut_short | zeroed | erased_flash
type Command = boot | boot_without_lock | status | show | confirm | reject | stage | erase

fn whole_slot(generation: u32, settings: List<u8>) -> List<u8> {
  slot.encode(Profile { generation, state: :confirmed, settings: Frozen.of(settings) })
}

// Each of these would be the last confirmed profile, if it were whole.
fn damaged_slot(damage: Damage, size: Int) -> List<u8> {
  var contents = whole_slot(2, List.filled(if damage is :grown { 1 } else { size }, u8('x')))
  match damage {
    :grown => contents.grow_by(size, 0)
    :bit_flipped => contents[contents.size - 1] ^= 1
    :cut_short => contents.truncate(contents.size - 1)
    :zeroed => contents = List.filled(size, u8(0))
    :erased_flash => contents = List.filled(size, u8(255))
  }

  contents
}

fn expect_taken_for_damage(command: Command, side: Side) {
  match command {
    :boot | :boot_without_lock => {
      Fs.has_flock = command is :boot
      startup = store.boot("dev")
      expect startup.found.at(side) == :damaged
      expect startup.chosen?.profile.settings.utf8_lossy() == "good"
    }
    :status => expect store.inspect("dev").found.at(side) == :damaged
    :show => expect store.show("dev", 2) fails slots.Refusal.in_neither_slot(2)
    :confirm => expect store.confirm("dev", 2) fails slots.Refusal.not_on_trial(2)
    :reject => expect store.back_out("dev", :reject, 2, none) fails slots.Refusal.not_on_trial(2)
    :stage => expect store.stage("dev", "new".bytes, 1).side == side
    :erase => store.erase("dev", side)
  }
}

test "no command takes a large damaged slot into memory, however it was damaged" {
  side = each(Side.all)
  Fs.files["dev/slot-{side.other().name}"] = whole_slot(1, "good".bytes)
  Fs.files["dev/slot-{side.name}"] = damaged_slot(each(Damage.all), large)
  command = each(Command.all)
  expect sim.bytes_allocated(() => expect_taken_for_damage(command, side)) < large / 2
}

type Extra = Int where 0 <= it <= 1_000_000

test "a slot over the size limit is damaged if any byte is wrong, and otherwise isn't" (
  extra: Extra,
  at: u32,
) {
  settings = List.filled_by(1_048_577 + extra, index => u8(index % 251))
  var contents = whole_slot(2, settings)
  Fs.files["dev/slot-a"] = contents
  expect store.show("dev", 2).value == settings

  contents[Int(at) % contents.size] ^= 1
  Fs.files["dev/slot-a"] = contents
  expect store.inspect("dev").found.a == :damaged
}

test "a large slot that's whole but in an unknown format isn't taken for damage" {
  body = List.filled(large, u8('x'))
  Fs.files["dev/slot-a"] = concat(["SLOT", crc.crc32c(0, body).be_bytes(), body])
  expect store.inspect("dev").found.a == :unreadable("its format is unknown")
}

const max_calls = 120

// Otherwise `stage` would write over it.
test "a large slot is never taken for damaged or empty because a read failed" {
  Fs.files["dev/slot-a"] = whole_slot(2, List.filled(1_200_000, u8('x')))
  call = each(0..=max_calls)
  Fs.failing_calls = [call]
  inspection = store.inspect("dev") catch _ { return }
  expect inspection.found.a is :holds(_) | :unreadable(_)
  if call == max_calls { expect not Fs.failing_calls.is_empty() }  // So no call was left out.
}
