// What may be staged. The settings are read and checked here, before the store is touched.
import cli
import io

// Only staging is limited, so that a larger profile that's already on a device still boots.
pub const max_bytes = 1_048_576

pub type Refusal = no_bytes | too_large | changed_while_read

pub fn read_settings(source: cli.FileOrDash) -> List<u8> {
  settings = read_input(source) catch io.Error { reason: :too_large, .. } { fail Refusal.too_large }

  // That's what a pipe gives when the command before it has failed.
  if settings.is_empty() { fail Refusal.no_bytes }
  settings
}

// This stops just past the limit, so input that never ends is refused too.
fn read_input(source: cli.FileOrDash) -> List<u8> {
  path = source.path() else return io.stdin().read_all(max_bytes)
  file = io.open(path)
  before = file.stat()
  if before.kind is not :file { return file.reader().read_all(max_bytes) }

  // A change can also be what fails the read, which gives `busy` if the file has become shorter.
  contents = file.reader().read_all(max_bytes) catch e {
    if e.reason is :busy or has_changed(file, before) { fail Refusal.changed_while_read }
    fail e
  }

  if has_changed(file, before) { fail Refusal.changed_while_read }
  contents
}

fn has_changed(file: io.File, before: io.Stat) -> Bool {
  now = file.stat()
  now.size != before.size or now.modified != before.modified
}
