// Steps for the tests that run the real main on a simulated machine, and the results that they
// expect. devices.tests has the states that they start from.
import io
import server/scenarios { CommandResult, main_host, read_file_bytes, run_command, write_file }
import ./slot

pub fn profiles(arguments: Str) -> CommandResult { run_command("dev {arguments}") }

pub fn status() -> Text { profiles("status").stdout }

pub fn stage(settings: Str, boots: Int) {
  expect run_command("dev stage - --boots {boots}", input: settings).exit_code == 0
}

// Boots, and returns the settings that were handed over.
pub fn boot() -> Text { profiles("boot").stdout }

pub fn confirm(generation: u32) {
  expect profiles("confirm {generation}")
    == CommandResult { stdout: "generation {generation} is confirmed\n" }
}

// Writes a slot's file directly, for a state that would take too long to reach.
pub fn plant(name: Str, generation: u32, state: slot.State, settings: Str) {
  profile = slot.Profile { generation, state, settings: Frozen.of(settings.bytes) }
  write_file("dev/{name}", slot.encode(profile))
}

pub fn plant_confirmed(name: Str, generation: u32, settings: Str) {
  plant(name, generation, :confirmed, settings)
}

pub fn slot_files() -> (List<u8>?, List<u8>?) {
  (read_file_bytes("dev/slot-a"), read_file_bytes("dev/slot-b"))
}

pub fn names() -> List<Text> { main_host().run_function(() => io.list_names("dev")) }

pub fn booted(settings: Str, report: [Str]) -> CommandResult {
  CommandResult { stdout: settings, stderr: report.map(line => "profiles: {line}\n").join("") }
}

pub fn refused(message: Str) -> CommandResult {
  CommandResult { exit_code: 1, stderr: "profiles: {message}\n" }
}

pub fn erased(side: Str) -> CommandResult { CommandResult { stdout: "slot {side} is empty\n" } }

pub fn expect_refusal(command: Str, message: Str) {
  before = slot_files()
  expect profiles(command) == refused(message)
  expect slot_files() == before
}

pub fn backed_out(generation: u32, fallback: u32) -> CommandResult {
  CommandResult {
    stdout: "generation {generation} is rejected, and the next boot starts generation {fallback}\n",
  }
}
