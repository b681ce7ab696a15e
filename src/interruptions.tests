// Helpers that interrupt a command. Those that do so "anywhere" make their test run once for each
// point, and check that the command had no more points than were tried.
import sim
import server/scenarios { CommandResult, main_host }
import ./helpers { profiles }

const max_file_operations = 60
const max_file_calls = 80

// Stalls the command just before a file operation, for `stall` at the longest, while `meanwhile`
// runs. The second result is none if the command ended before that operation.
pub fn stall_anywhere<T>(
  command: Str,
  stall: Duration = 1m,
  meanwhile: concurrent fn() -> T,
) -> (CommandResult, T?) {
  stall_at(each(1..=max_file_operations), command, stall, _ => meanwhile())
}

// Returns false if the command ended before it could be killed.
pub fn kill_anywhere(command: Str) -> Bool { kill_at(each(1..=max_file_operations), command) }

// Runs the command again and again, killing it one file operation later each time, until `is_done`.
pub fn kill_until(command: Str, is_done: fn() -> Bool) {
  for operation in 1..=max_file_operations {
    _ = kill_at(operation, command)
    if is_done() { return }
  }

  panic("no kill had that effect")
}

// Fails one of the command's file calls. In the last runs, it has made them all by then.
pub fn fail_anywhere(command: Str) -> CommandResult {
  call = each(0..=max_file_calls)
  main_host().edit_disk(disk => { disk.failing_calls = [call] })
  result = profiles(command)
  calls_left = main_host().edit_disk(disk => replace(edit disk.failing_calls, []))
  if call == max_file_calls { expect not calls_left.is_empty() }  // So no call was left out.
  result
}

fn kill_at(operation: Int, command: Str) -> Bool {
  (_, killed) = stall_at(operation, command, 1m, caller => sim.kill(caller))
  killed is not none
}

fn stall_at<T>(
  operation: Int,
  command: Str,
  stall: Duration,
  meanwhile: concurrent fn(Int) -> T,
) -> (CommandResult, T?) {
  (stalled, other) =
    sim.pause_at_file_operation(operation, stall, () => profiles(command), meanwhile)
  if operation == max_file_operations { expect other is none }  // So no operation was left out.
  (stalled, other)
}
