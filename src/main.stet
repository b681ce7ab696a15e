import cli
import io
import system
import ./generations { Generation }
import ./leftovers
import ./messages
import ./slot { BootLimit, Reason }
import ./slots { Side, WayOut }
import ./staging
import ./store
import ./slot_files

// A crash at startup would be costly, so indexes and conversions have to be proved safe.
must only panic explicitly

// A command reads the folder that it was given, and only after it has taken a lock. A boot reads it
// even if the lock has failed.
claim before slot_files.load(folder) {
  last cli.read<Options> returned options
    and options.folder.path() == folder
    and (io.lock returned _ or (io.lock failed and options.command is :boot))
}

// A command asks for one lock. A boot waits 5 seconds for it, and the others as long as it takes.
claim before io.lock(_, wait, _) {
  io.lock never called
    and last cli.read<Options> returned options
    and wait == if options.command is :boot { 5s } else { forever }
}

// Nor does it sleep anywhere else.
claim never uses Timer except [io.lock]

// Nothing is written without the lock.
claim before slot_files.save(_, _) { io.lock returned _ }

// A sync covers what the command reads only if it follows the lock, or else the read itself.
claim before io.sync(_) { io.lock returned _ or slot_files.load returned _ }

// A command writes at most once, to the folder that it read. Only a rollback that names the last
// confirmed profile writes to that one's slot.
claim before slot_files.save(folder, write) {
  slot_files.save never called
    and last slot_files.load(folder) returned found
    and (found.last_confirmed()?.side != write.side
      or (last cli.read<Options> returned options
        and options.command is :rollback(generation, _)
        and found.last_confirmed()?.profile.generation == generation
        and write.profile.state is :rejected(_)))
}

// Only `erase` removes files, and only the slot that it names and leftovers. That never costs the
// last confirmed profile, whose confirmation has first been made durable.
claim before slot_files.remove(folder, name) {
  io.lock returned _
    and io.sync(folder) returned _
    and last cli.read<Options> returned options
    and options.command is :erase(side)
    and store.is_erased_with(name, side)
    and last slot_files.load(folder) returned found
    and slots.is_safe_to_erase(found, side)
}

// Files are changed in no other way.
claim never uses files except [
  files.read,
  slot_files.save,
  slot_files.remove,
  io.make_folders,
  io.lock,
  io.sync,
]

// What's staged has 1 to 1,048,576 bytes. Other sizes are only saved to the slot that held them.
claim before slot_files.save(folder, write) {
  1 <= write.profile.settings.size <= 1_048_576
    or (last cli.read<Options> returned options
      and options.command is not :stage(_, _)
      and last slot_files.load(folder) returned found
      and found.at(write.side) is :holds(held)
      and held.settings == write.profile.settings)
}

// A folder is made only for a profile that has been read whole, and is within those limits.
claim before io.make_folders(_, _) {
  last io.Reader.read_all returned input and 1 <= input.size <= 1_048_576
}

// A profile is saved as confirmed only if it has been booted, and the command line asks to confirm
// its generation.
claim before slot_files.save(folder, write) {
  if write.profile.state is :confirmed {
    last cli.read<Options> returned options
      and options.command is :confirm(generation)
      and last slot_files.load(folder) returned found
      and slots.has_been_tried(found, generation)
      and slots.confirms(found, write, generation)
  }
}

// A profile is saved as rejected only if the command line asks to back out of its generation, and
// however that write ends, the device has a confirmed profile to start.
claim before slot_files.save(folder, write) {
  if write.profile.state is :rejected(_) {
    last cli.read<Options> returned options
      and options.command is :reject(generation, _) | :rollback(generation, _)
      and write.profile.generation == generation
      and last slot_files.load(folder) returned found
      and found.at(write.side.other()) is :holds(kept)
      and slots.leaves_fallback(found, write, kept.generation)
  }
}

// Only staging writes over a rejected profile, so nothing else can revive it or change its reason.
claim before slot_files.save(folder, write) {
  last slot_files.load(folder) returned found
    and last cli.read<Options> returned options
    and if found.at(write.side) is :holds(held) and held.state is :rejected(_) {
      options.command is :stage(_, _)
    }
}

// No other command uses up a trial's boot, or makes it look tried.
claim before store.boot(_) {
  last cli.read<Options> returned options and options.command is :boot
}

// A command prints once, and only after the store has done what the command line asks. What a boot
// prints is the settings that the store chose.
claim before io.write_stdout(output) {
  io.write_stdout never called
    and last cli.read<Options> returned options
    and is_done(options.command, output)
}

// `status` has tried to list the folder, and never keeps quiet about a leftover that was listed.
claim before io.write_stdout(output) {
  last cli.read<Options> returned options
    and if options.command is :status {
      io.list_names(options.folder.path()) failed
        or (last io.list_names(options.folder.path()) returned names
          and (output.ends_with(
            "a killed command left a hidden copy of some settings, which erase clears\n"
          ) or every name in names { not leftovers.is_leftover(name) }))
    }
}

claim never uses Stdout except [io.write_stdout, cli.read, cli.report]

spec fn is_done(command: Command, output: [u8]) -> Bool {
  match command {
    :stage(_, stage) => any store.stage(_, settings, boots) returned _ {
      boots == stage.boots and last io.Reader.read_all returned input and input == settings
    }
    :boot => last store.boot returned startup and startup.chosen?.profile.settings.value == output
    :confirm(generation) => store.confirm(_, generation) returned _
    :reject(generation, _) => store.back_out(_, :reject, generation, _) returned _
    :rollback(generation, _) => store.back_out(_, :rollback, generation, _) returned _
    :erase(side) => store.erase(_, side) returned _ and slot_files.save never called
    :status => store.inspect returned _ and slot_files.save never called
    :show(generation) => any store.show(_, shown) returned settings {
      shown == generation and settings.value == output and slot_files.save never called
    }
  }
}

// Keeps a device's settings in two slots in the folder DIR. A new profile is tried for a few boots,
// and the device goes back to the last confirmed one unless it's confirmed.
data Options { folder: cli.File, command: Command }

type Command =
  | stage(file: cli.FileOrDash, Stage)  // put the settings in FILE on trial
  | boot  // start the device: print the settings that it should use
  | confirm(generation: Generation)  // make the trial that was booted permanent
  | reject(generation: Generation, BackOut)  // call off a trial
  | rollback(generation: Generation, BackOut)  // withdraw the last confirmed profile
  | erase(slot: Side)  // empty slot a or b, unless it holds the last confirmed profile
  | status  // show what each slot holds
  | show(generation: Generation)  // print a profile's settings, without booting it

data Stage {
  boots: BootLimit = 3,  // how many boots the trial may have
}

data BackOut {
  reason: cli.AnyText?,  // why, for status to show
}
  where reason is none or parse_reason(reason) is not none,
    "--reason has to be 1 to 200 bytes of UTF-8, with no control characters"

Options is cli.Cli { folder as "DIR", command as "COMMAND" }
Stage is cli.Cli { boots as "--boots N" }
BackOut is cli.Cli { reason as "--reason TEXT" }

// An argument's bytes that aren't UTF-8 arrive escaped, so this goes back to what was typed.
fn parse_reason(argument: cli.AnyText?) -> Reason? {
  typed = system.raw_name_bytes(try argument?.text())
  Reason.of(try typed.into_text())
}

// Carries out the command, and returns what to print.
fn run(options: Options) -> List<u8> {
  folder = options.folder.path()
  match options.command {
    :stage(file, stage) => {
      settings = staging.read_settings(file)
      messages.staged(store.stage(folder, settings, stage.boots)).into_bytes()
    }
    :boot => run_boot(folder)
    :confirm(generation) => {
      store.confirm(folder, generation)
      "generation {generation} is confirmed\n".bytes
    }
    :reject(generation, back_out) => run_back_out(folder, :reject, generation, back_out)
    :rollback(generation, back_out) => run_back_out(folder, :rollback, generation, back_out)
    :erase(side) => {
      store.erase(folder, side)
      messages.erased(side).into_bytes()
    }
    :status => {
      inspection = store.inspect(folder)
      if inspection.sync_failure is some(e) { log(messages.not_synced(e)) }
      if inspection.leftovers is :unknown(e) { log(messages.not_listed(e)) }
      messages.status(inspection).into_bytes()
    }
    :show(generation) => store.show(folder, generation).value
  }
}

// Standard output is for the settings alone, so the report goes to standard error.
fn run_boot(folder: Path) -> List<u8> {
  startup = store.boot(folder)
  for line in messages.boot_report(startup) { log(line) }
  chosen = startup.chosen else fail slots.Refusal.nothing_to_boot
  chosen.profile.settings.value
}

fn run_back_out(folder: Path, way: WayOut, generation: Generation, options: BackOut) -> List<u8> {
  fallback = store.back_out(folder, way, generation, parse_reason(options.reason))
  messages.rejected(generation, fallback).into_bytes()
}

fn log(message: Str) { Log.line("profiles: {system.unquoted_line(message)}") }

fn report_error(exit_code: u8, message: Str) -> u8 {
  log(message)
  exit_code
}

fn main() -> u8 {
  // Apart from a request for help, it exits with 0 exactly when its output was written.
  claim if cli.read<Options> returned _ { (result == 0) == (io.write_stdout returned _) }

  // Boots aside, a command that has tried to change a slot either goes on to print, or says that it
  // may have changed it.
  claim if result != 0 {
    store.boot called
      or not slot_files.has_tried_to_change_a_slot()
      or io.write_stdout called
      or log("the change may have been made, so check status") called
  }

  // A boot that has chosen a profile goes on to print it.
  claim after store.boot(_) returned startup { startup.chosen is none or io.write_stdout called }

  // Settings may hold passwords. Files and folders that already exist keep their modes.
  system.private_file_modes()

  options = cli.read<Options>("profiles") catch e { return cli.report(e) }
  output = run(options) catch e {
    return match e {
      staging.Refusal(reason) => report_error(1, messages.staging_refusal(reason))
      slots.Refusal(reason) => report_error(1, messages.refusal(reason))
      io.Error(reason) => report_error(2, "{reason}")
      slot_files.Unfinished(unfinished) => {
        log("{unfinished.cause}")
        report_error(2, messages.may_have_changed)
      }
    }
  }

  io.write_stdout(output) catch e { return report_error(3, "the output was lost: {e}") }
  0
}
