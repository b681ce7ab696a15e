// What `stage` accepts.
import io
import sim
import server/scenarios { CommandResult, main_host, run_command, start_command, write_file }
import ./devices { on_new_device, with_confirmed, with_two_confirmed }
import ./helpers {
  backed_out, boot, booted, confirm, expect_refusal, plant, profiles, refused, slot_files, stage,
}
import ./interruptions { stall_anywhere }
import ./slot { Trial }

const empty = "nothing was changed, because the profile is empty"
const too_large = "nothing was changed, because the profile is larger than 1048576 bytes"
const changed = "nothing was changed, because the profile changed while it was read"

// A profile with no bytes.

test "a pipe that fails stages nothing, and leaves the chance to roll back" with scenarios {
  with_two_confirmed(() => {
    expect run_command("dev stage -", input: profiles("show 9").stdout) == refused(empty)
    expect profiles("rollback 2") == backed_out(2, fallback: 1)
  })
}

test "no bytes are refused, and neither make a folder nor replace a trial" with scenarios {
  command = "stage {each("-", "blank.conf", "/dev/null")}"
  on_new_device(() => {
    write_file("blank.conf", "")
    expect profiles(command) == refused(empty)
    expect not main_host().edit_disk(disk => disk.is_folder("dev"))

    stage("earlier", boots: 1)
    expect_refusal(command, empty)
  })
}

test "one byte is enough" with scenarios {
  settings = each("\n", " ", "\0")
  on_new_device(() => {
    write_file("new.conf", settings)
    expect run_command("dev stage {each("-", "new.conf")}", input: settings).exit_code == 0
    expect boot() == settings
  })
}

test "an empty profile that's already in a slot boots, confirms and is fallen back to"
    with scenarios {
  on_new_device(() => {
    plant("slot-a", 1, :trial(Trial { boots_used: 0, boots_allowed: 1 }), "")
    expect profiles("boot") == booted("", ["booting generation 1, on trial, 1 of 1 boots used"])
    confirm(1)
    stage("risky", boots: 1)
    expect profiles("reject 2") == backed_out(2, fallback: 1)
    expect profiles("boot") == booted("", ["booting generation 1, confirmed"])
  })
}

// The limit on a profile's size.

type Source = file | standard_input

fn stage_from(source: Source, settings: Str) -> CommandResult {
  if source is :standard_input { return run_command("dev stage -", input: settings) }
  write_file("new.conf", settings)
  profiles("stage new.conf")
}

test "a profile that's one byte over the limit is refused, and changes nothing" with scenarios {
  with_confirmed(() => {
    stage("earlier", boots: 1)
    before = slot_files()
    expect stage_from(each(Source.all), "x".repeat(1_048_577)) == refused(too_large)
    expect slot_files() == before
    expect [boot(), boot()] == ["earlier", "good"]
  })
}

test "a profile that's refused makes no folder" with scenarios {
  on_new_device(() => {
    expect stage_from(each(Source.all), "x".repeat(1_048_577)) == refused(too_large)
    expect not main_host().edit_disk(disk => disk.is_folder("dev"))
  })
}

test "a refusal doesn't wait for the input to end" with scenarios {
  on_new_device(() => {
    process = start_command("dev stage -")
    process.type_text("x".repeat(1_048_577))
    expect process.wait_for_exit(1m) == 1
    expect process.stderr() == refused(too_large).stderr
  })
}

test "profiles of just the limit's size stage, boot and confirm, in both slots" with scenarios {
  on_new_device(() => {
    for (generation, source) in [(u32(1), Source.file), (u32(2), Source.standard_input)] {
      settings = "{generation}".repeat(1_048_576)
      expect stage_from(source, settings).exit_code == 0
      expect boot() == settings
      confirm(generation)
    }
  })
}

test "a larger profile that's already in a slot boots, confirms and is fallen back to"
    with scenarios {
  on_new_device(() => {
    large = "x".repeat(1_048_577)
    plant("slot-a", 1, :trial(Trial { boots_used: 0, boots_allowed: 1 }), large)
    expect boot() == large
    confirm(1)
    stage("risky", boots: 1)
    expect [boot(), boot()] == ["risky", large]
  })
}

test "a slot that's too large for the disk is a file error, and not this refusal" with scenarios {
  on_new_device(() => {
    main_host().edit_disk(disk => { disk.max_file_size = 10 })
    expect stage_from(:standard_input, "small") == CommandResult {
      exit_code: 2,
      stderr: "profiles: \"dev/slot-a\": it's too large\n"
        + "profiles: the change may have been made, so check status\n",
    }
  })
}

// Another program changes FILE while `stage` reads it.

const old_size = 100_000

// There's a confirmed profile, and new.conf is `old_size` copies of "o".
fn with_file_to_rewrite(scene: fn()) {
  with_confirmed(() => {
    write_file("new.conf", "o".repeat(old_size))
    sim.sleep(1s)  // A rewrite within one tick of the disk's clock would keep the file's time.
    scene()
  })
}

// Stages new.conf, and makes the change just before one of that command's file operations.
fn stage_during(change: concurrent fn()) -> CommandResult {
  (result, _) = stall_anywhere("stage new.conf", change)
  result
}

fn rewrite_in_place(new_size: Int) {
  main_host().run_function(() => {
    file = io.open_to_write("new.conf")
    file.write_at(0, "n".repeat(new_size))
    file.resize(new_size)
  })
}

test "however and whenever a file is rewritten, it's staged as it was or is, or else refused"
    with scenarios {
  new_size = each(1, old_size - 1, old_size, old_size + 1, 1_048_576)
  with_file_to_rewrite(() => {
    before = slot_files()
    result = stage_during(() => rewrite_in_place(new_size))
    if result.exit_code == 0 {
      staged = profiles("show 2").stdout
      expect staged == "o".repeat(old_size) or staged == "n".repeat(new_size)
    } else {
      expect result == refused(changed) and slot_files() == before
    }
  })
}

test "a file that's replaced by a rename is staged whole" with scenarios {
  with_file_to_rewrite(() => {
    result = stage_during(() => main_host().run_function(() => io.save("new.conf", "n")))
    expect result.exit_code == 0
    expect profiles("show 2").stdout == "n" or profiles("show 2").stdout == "o".repeat(old_size)
  })
}
