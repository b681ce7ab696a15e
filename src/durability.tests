// Two faults in a row, which the scenarios seldom try: a confirmation, a rejection or an erasure is
// cut off before it's durable, and the power fails after the next command has built on it.
import system { FakeDisk }
import ./generations { Generation }
import ./slot_files { load }
import ./slots { Side, WayOut }
import ./store
import ./store_helpers { confirmed_settings, try_out }

with Fs, Disk, FileInfo, FileControl = FakeDisk.new()

const max_changes = 12

// Fails one of the changes that the operation makes to the disk.
fn interrupt(operation: fn()) {
  before = Fs.changes_tried
  Fs.failing_changes = [each(0..max_changes)]
  operation()
  Fs.failing_changes = []
  expect Fs.changes_tried - before < max_changes  // So no change was left out.
}

// Leaves "good" confirmed, and interrupts the confirmation of "better".
fn interrupt_confirmation() -> Generation {
  store.confirm("dev", try_out("good"))
  generation = try_out("better")
  interrupt(() => store.confirm("dev", generation) catch _ {})
  generation
}

test "staging after an interrupted confirmation always leaves a confirmed profile" {
  _ = interrupt_confirmation()
  seen = confirmed_settings()
  before = Fs.changes_tried
  Disk.power_loss_after = each(0..max_changes)
  is_staged = {
    _ = store.stage("dev", "risky".bytes, 1)
    true
  } catch _ {
    false
  }

  if is_staged { expect Fs.changes_tried - before < max_changes }
  Disk.restart(each(0..10))
  kept = confirmed_settings()
  expect kept == seen or (kept == "good" and not is_staged)
}

test "erasing after an interrupted confirmation always leaves a confirmed profile" {
  _ = interrupt_confirmation()
  seen = confirmed_settings()
  side = each(Side.all)
  before = Fs.changes_tried
  Disk.power_loss_after = each(0..max_changes)
  is_answered = {
    store.erase("dev", side) catch slots.Refusal.holds_last_confirmed(_) {}
    true
  } catch _ {
    false
  }

  if is_answered { expect Fs.changes_tried - before < max_changes }
  Disk.restart(each(0..10))
  kept = confirmed_settings()
  expect kept == seen or (kept == "good" and not is_answered)
}

test "an erasure that any command has told of, or relied on, survives a power cut" {
  store.confirm("dev", try_out("good"))
  _ = store.stage("dev", "password".bytes, 1)
  interrupt(() => store.erase("dev", :b) catch _ {})
  seen = load("dev")
  if seen.b is not :empty { return }
  match each(0..3) {
    0 => store.erase("dev", :b)
    1 => expect store.inspect("dev").found == seen
    else => expect store.boot("dev").chosen?.profile.generation == 1
  }

  Disk.restart(each(0..10))
  expect load("dev") == seen
}

test "a confirmation that's repeated survives a power cut" {
  store.confirm("dev", interrupt_confirmation())
  Disk.restart(each(0..10))
  expect confirmed_settings() == "better"
}

test "a confirmation that a status has shown survives a power cut" {
  _ = interrupt_confirmation()
  shown = store.inspect("dev").found.last_confirmed()
  Disk.restart(each(0..10))
  expect load("dev").last_confirmed() == shown
}

// Otherwise the profile would be a trial again, with a boot that was never counted.
test "a confirmation that a boot has relied on survives a power cut" {
  _ = interrupt_confirmation()
  chosen = store.boot("dev").chosen
  Disk.restart(each(0..10))
  expect load("dev").last_confirmed() == chosen
}

test "a confirmation that reject has told of survives a power cut" {
  generation = interrupt_confirmation()
  _ = store.back_out("dev", :reject, generation, none) catch slots.Refusal.needs_rollback(_) {
    Disk.restart(each(0..10))
    expect confirmed_settings() == "better"
  }
}

type Teller = repeat | status | confirm | boot

test "a rejection that any command has told of, or relied on, survives a power cut" {
  way = each(WayOut.all)
  store.confirm("dev", try_out("good"))
  generation = try_out("dark")
  if way is :rollback { store.confirm("dev", generation) }
  interrupt(() => {
    _ = store.back_out("dev", way, generation, "why") catch _ {}
  })

  seen = load("dev")
  if seen.find(generation)?.profile.state is not some(:rejected(_)) { return }
  match each(Teller.all) {
    :repeat => expect store.back_out("dev", way, generation, none) == 1
    :status => expect store.inspect("dev").found == seen
    :confirm => expect store.confirm("dev", generation) fails slots.Refusal.was_rejected(_)
    :boot => expect store.boot("dev").chosen?.profile.generation == 1
  }

  Disk.restart(each(0..10))
  expect load("dev") == seen
}
