// A boot that runs out of memory before it's counted would do so forever. Each spare copy of the
// settings is memory that staging didn't need. slow/memory.py measures the real program.
import sim
import system { FakeDisk }
import ./slot_files { load, save }
import ./store
import ./store_helpers { try_out }

with Fs, Disk, FileInfo, FileControl = FakeDisk.new()

test "a boot takes memory only to read the slots, and to write one" {
  size = 200_000
  store.confirm("dev", try_out("x".repeat(each(0, size))))
  trial = store.stage("dev", List.filled(each(0, size), u8(0)), 1)
  needed = sim.bytes_allocated(() => {
    _ = load("dev")
    save("dev", trial)
  })

  if each(false, true) { Fs.free_bytes = 0 }

  // Unless the disk is full, these start the trial, end it, and find it expired.
  for _ in 0..3 {
    expect sim.bytes_allocated(() => { _ = store.boot("dev") }) < needed + size / 2
  }
}
