// A damaged slot that's far larger than any profile. slow/memory.py measures the real program.
import io
import sim
import system { FakeDisk }
import ./store

with Fs, Disk, FileInfo, FileControl = FakeDisk.new()

const large = 8_000_000

// Slot a has generation 1, which is confirmed, and slot b has a trial.
fn start_trial() {
  _ = store.stage("dev", "good".bytes, 1)
  _ = store.boot("dev")
  store.confirm("dev", 1)
  _ = store.stage("dev", "risky".bytes, 1)
}

test "a boot passes over a slot that has grown, without taking it into memory" {
  start_trial()
  io.open_to_write("dev/slot-b").resize(large)
  allocated = sim.bytes_allocated(() => {
    startup = store.boot("dev")
    expect startup.found.b == :damaged and startup.chosen?.profile.generation == 1
  })

  expect allocated < large / 2
}
