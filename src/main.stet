import cli
import io
import system
import ./generations { Generation }
import ./messages
import ./slot { BootLimit }
import ./slots
import ./store

// A crash at startup would be costly, so indexes and conversions have to be proved safe.
must only panic explicitly

// No command writes to the slot that has the last confirmed profile, and files are changed in no
// other way.
claim before store.save(_, write) {
  last store.load returned found and found.last_confirmed()?.side != write.side
}

claim never uses files except [files.read, store.save, io.make_folders, io.lock, io.sync]

// A profile is saved as confirmed only if the rule for confirming has approved that very write.
claim before store.save(_, write) {
  if write.profile.state is :confirmed {
    last slots.Slots.confirm returned approved and approved == write
  }
}

// What a boot hands over is the settings that the store chose, once the store has finished.
claim before io.write_stdout(output) {
  store.boot never called
    or (last store.boot returned startup and startup.chosen?.profile.settings == output)
}

claim never uses Stdout except [io.write_stdout, cli.read, cli.report]

// Keeps a device's settings in two slots in the folder DIR. A new profile is tried for a few boots,
// and the device goes back to the last confirmed one unless it's confirmed.
data Options { folder: cli.File, command: Command }

type Command =
  | stage(file: cli.FileOrDash, Stage)  // put the settings in FILE on trial
  | boot                                // start the device: print the settings that it should use
  | confirm(generation: Generation)     // make the trial that was booted permanent
  | status                              // show what each slot holds

data Stage {
  boots: BootLimit = 3,  // how many boots the trial may have
}

Options is cli.Cli { folder as "DIR", command as "COMMAND" }
Stage is cli.Cli { boots as "--boots N" }

// Carries out the command, and returns what to print.
fn run(options: Options) -> List<u8> {
  folder = options.folder.path()
  match options.command {
    :stage(file, stage) => {
      settings = io.reader_or_stdin(file.path()).read_all()
      messages.staged(store.stage(folder, settings, stage.boots)).into_bytes()
    }
    :boot => run_boot(folder)
    :confirm(generation) => {
      store.confirm(folder, generation)
      "generation {generation} is confirmed\n".bytes
    }
    :status => {
      inspection = store.inspect(folder)
      if inspection.sync_failure is some(e) { log(messages.not_synced(e)) }
      messages.status(inspection.found).into_bytes()
    }
  }
}

// Standard output is for the settings alone, so the report goes to standard error.
fn run_boot(folder: Path) -> List<u8> {
  startup = store.boot(folder)
  for line in messages.boot_report(startup) { log(line) }
  chosen = startup.chosen else fail slots.Refusal.nothing_to_boot
  chosen.profile.settings
}

fn log(message: Str) { Log.line("profiles: {system.unquoted_line(message)}") }

fn report_error(exit_code: u8, message: Str) -> u8 {
  log(message)
  exit_code
}

fn main() -> u8 {
  options = cli.read<Options>("profiles") catch e { return cli.report(e) }
  output = run(options) catch e {
    return match e {
      slots.Refusal(reason) => report_error(1, messages.refusal(reason))
      io.Error(reason) => report_error(2, "{reason}")
    }
  }

  io.write_stdout(output) catch e { return report_error(3, "the output was lost: {e}") }
  0
}
