// The limit on a profile's size.
import server/scenarios { CommandResult, main_host, run_command, start_command, write_file }
import ./devices { on_new_device, with_confirmed }
import ./helpers { boot, confirm, plant, profiles, refused, slot_files, stage }
import ./slot { Trial }

const too_large = "nothing was changed, because the profile is larger than 1048576 bytes"

type Source = file | standard_input

fn stage_from(source: Source, settings: Str) -> CommandResult {
  if source is :standard_input { return run_command("dev stage -", input: settings) }
  write_file("new.conf", settings)
  profiles("stage new.conf")
}

test "a profile that's one byte over the limit is refused, and changes nothing" with scenarios {
  with_confirmed(() => {
    stage("earlier", boots: 1)
    before = slot_files()
    expect stage_from(each(Source.all), "x".repeat(1_048_577)) == refused(too_large)
    expect slot_files() == before
    expect [boot(), boot()] == ["earlier", "good"]
  })
}

test "a profile that's refused makes no folder" with scenarios {
  on_new_device(() => {
    expect stage_from(each(Source.all), "x".repeat(1_048_577)) == refused(too_large)
    expect not main_host().edit_disk(disk => disk.is_folder("dev"))
  })
}

test "a refusal doesn't wait for the input to end" with scenarios {
  on_new_device(() => {
    process = start_command("dev stage -")
    process.type_text("x".repeat(1_048_577))
    expect process.wait_for_exit(1m) == 1
    expect process.stderr() == refused(too_large).stderr
  })
}

test "profiles of just the limit's size stage, boot and confirm, in both slots" with scenarios {
  on_new_device(() => {
    for (generation, source) in [(u32(1), Source.file), (u32(2), Source.standard_input)] {
      settings = "{generation}".repeat(1_048_576)
      expect stage_from(source, settings).exit_code == 0
      expect boot() == settings
      confirm(generation)
    }
  })
}

test "a larger profile that's already in a slot boots, confirms and is fallen back to"
    with scenarios {
  on_new_device(() => {
    large = "x".repeat(1_048_577)
    plant("slot-a", 1, :trial(Trial { boots_used: 0, boots_allowed: 1 }), large)
    expect boot() == large
    confirm(1)
    stage("risky", boots: 1)
    expect [boot(), boot()] == ["risky", large]
  })
}

test "a slot that's too large for the disk is a file error, and not this refusal" with scenarios {
  on_new_device(() => {
    main_host().edit_disk(disk => { disk.max_file_size = 10 })
    expect stage_from(:standard_input, "small") == CommandResult {
      exit_code: 2,
      stderr: "profiles: \"dev/slot-a\": it's too large\n"
        + "profiles: the change may have been made, so check status\n",
    }
  })
}
