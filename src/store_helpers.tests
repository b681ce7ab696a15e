// Steps for the tests that call the store directly, on a fake disk. Its folder is dev/.
import ./generations { Generation }
import ./slot_files
import ./store

// Stages the settings with one boot, and uses that boot.
pub fn try_out(settings: Str) -> Generation {
  _ = store.stage("dev", settings.bytes, 1)
  (store.boot("dev").chosen else panic("it was just staged")).profile.generation
}

// This only reads, so it can't make anything durable by looking.
pub fn confirmed_settings() -> Text? {
  slot_files.load("dev").last_confirmed()?.profile.settings.utf8_lossy()
}
