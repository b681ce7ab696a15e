// Two faults in a row, which the scenarios seldom try: a confirmation or a rejection is cut off
// before it's durable, and the power fails after the next operation has built on it.
import file_details
import sim
import system { FakeDisk }

with Fs, Disk, FileInfo, FileControl = FakeDisk.new()

const max_changes = 12

fn try_out(settings: Str) -> Generation {
  _ = stage("dev", settings.bytes, 1)
  (boot("dev").chosen else panic("it was just staged")).profile.generation
}

// Fails one of the changes that the operation makes to the disk.
fn interrupt(operation: fn()) {
  before = Fs.changes_tried
  Fs.failing_changes = [each(0..max_changes)]
  operation()
  Fs.failing_changes = []
  expect Fs.changes_tried - before < max_changes  // So no change was left out.
}

// Leaves "good" confirmed, and interrupts the confirmation of "better".
fn interrupt_confirmation() -> Generation {
  confirm("dev", try_out("good"))
  generation = try_out("better")
  interrupt(() => confirm("dev", generation) catch _ {})
  generation
}

// This only reads, so it can't make anything durable by looking.
fn confirmed_settings() -> Text? { load("dev").last_confirmed()?.profile.settings.utf8_lossy() }

test "staging after an interrupted confirmation always leaves a confirmed profile" {
  _ = interrupt_confirmation()
  seen = confirmed_settings()
  before = Fs.changes_tried
  Disk.power_loss_after = each(0..max_changes)
  is_staged = {
    _ = stage("dev", "risky".bytes, 1)
    true
  } catch _ {
    false
  }

  if is_staged { expect Fs.changes_tried - before < max_changes }
  Disk.restart(each(0..10))
  kept = confirmed_settings()
  expect kept == seen or (kept == "good" and not is_staged)
}

test "erasing after an interrupted confirmation always leaves a confirmed profile" {
  _ = interrupt_confirmation()
  seen = confirmed_settings()
  side = each(Side.all)
  before = Fs.changes_tried
  Disk.power_loss_after = each(0..max_changes)
  is_answered = {
    erase("dev", side) catch slots.Refusal.holds_last_confirmed(_) {}
    true
  } catch _ {
    false
  }

  if is_answered { expect Fs.changes_tried - before < max_changes }
  Disk.restart(each(0..10))
  kept = confirmed_settings()
  expect kept == seen or (kept == "good" and not is_answered)
}

test "an erasure that any command has told of, or relied on, survives a power cut" {
  confirm("dev", try_out("good"))
  _ = stage("dev", "password".bytes, 1)
  interrupt(() => erase("dev", :b) catch _ {})
  seen = load("dev")
  if seen.b is not :empty { return }
  match each(0..3) {
    0 => erase("dev", :b)
    1 => expect inspect("dev").found == seen
    else => expect boot("dev").chosen?.profile.generation == 1
  }

  Disk.restart(each(0..10))
  expect load("dev") == seen
}

test "staging doesn't overwrite the confirmed profile that slot a links to" {
  confirm("dev", try_out("good"))
  io.rename("dev/slot-a", "dev/slot-b")
  file_details.make_symlink("slot-b", "dev/slot-a")
  expect stage("dev", "risky".bytes, 1) fails slots.Refusal.linked_slots
  expect confirmed_settings() == "good"
}

type Link = symbolic | symbolic_chain | hard

test "however one slot is linked to the other, a trial falls back to the confirmed profile" {
  confirm("dev", try_out("good"))
  side = each(Side.all)
  (file, link) = (slot_files.slot_path("dev", side), slot_files.slot_path("dev", side.other()))
  if side is :b { io.rename(link, file) }
  target: Path = if side is :a { "slot-a" } else { "slot-b" }
  match each(Link.all) {
    :symbolic => file_details.make_symlink(target, link)
    :symbolic_chain => {
      file_details.make_symlink(target, "dev/alias")
      file_details.make_symlink("alias", link)
    }
    :hard => file_details.make_hard_link(file, link)
  }

  _ = stage("dev", "risky".bytes, 1) catch _ {}
  _ = boot("dev")
  expect boot("dev").chosen?.profile.settings.utf8_lossy() == "good"
}

test "a confirmation that's repeated survives a power cut" {
  confirm("dev", interrupt_confirmation())
  Disk.restart(each(0..10))
  expect confirmed_settings() == "better"
}

test "a confirmation that a status has shown survives a power cut" {
  _ = interrupt_confirmation()
  shown = inspect("dev").found.last_confirmed()
  Disk.restart(each(0..10))
  expect load("dev").last_confirmed() == shown
}

// Otherwise the profile would be a trial again, with a boot that was never counted.
test "a confirmation that a boot has relied on survives a power cut" {
  _ = interrupt_confirmation()
  chosen = boot("dev").chosen
  Disk.restart(each(0..10))
  expect load("dev").last_confirmed() == chosen
}

test "a confirmation that reject has told of survives a power cut" {
  generation = interrupt_confirmation()
  _ = back_out("dev", :reject, generation, none) catch slots.Refusal.needs_rollback(_) {
    Disk.restart(each(0..10))
    expect confirmed_settings() == "better"
  }
}

type Teller = repeat | status | confirm | boot

test "a rejection that any command has told of, or relied on, survives a power cut" {
  way = each(WayOut.all)
  confirm("dev", try_out("good"))
  generation = try_out("dark")
  if way is :rollback { confirm("dev", generation) }
  interrupt(() => {
    _ = back_out("dev", way, generation, "why") catch _ {}
  })

  seen = load("dev")
  if seen.find(generation)?.profile.state is not some(:rejected(_)) { return }
  match each(Teller.all) {
    :repeat => expect back_out("dev", way, generation, none) == 1
    :status => expect inspect("dev").found == seen
    :confirm => expect confirm("dev", generation) fails slots.Refusal.was_rejected(_)
    :boot => expect boot("dev").chosen?.profile.generation == 1
  }

  Disk.restart(each(0..10))
  expect load("dev") == seen
}

// A boot that runs out of memory before it's counted would do so forever. Each spare copy of the
// settings is memory that staging didn't need. slow/memory.py measures the real program.
test "a boot takes memory only to read the slots, and to write one" {
  size = 200_000
  confirm("dev", try_out("x".repeat(each(0, size))))
  trial = stage("dev", List.filled(each(0, size), u8(0)), 1)
  needed = sim.bytes_allocated(() => {
    _ = load("dev")
    save("dev", trial)
  })

  if each(false, true) { Fs.free_bytes = 0 }

  // Unless the disk is full, these start the trial, end it, and find it expired.
  for _ in 0..3 {
    expect sim.bytes_allocated(() => { _ = boot("dev") }) < needed + size / 2
  }
}
