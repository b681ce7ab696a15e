// A plain model of the spec. It has no slots and no generations to compare: it just remembers the
// last confirmed profile, the one on trial, and until the next staging, the one confirmed before or
// the one that was rejected. Erasing forgets any of them but the last confirmed one.
import server/scenarios { power_loss, read_file_bytes, set_disk_fault, write_file }
import ./helpers { boot, plant_confirmed, profiles, status }
import ./main
import ./slots { Side, WayOut }

type Boots = Int where 1 <= it <= 3

type Step =
  | stage(Boots)
  | boot
  | confirm
  | back_out(WayOut)
  | erase(Side)
  | tear_trial(u8)
  | mishap(Mishap)

type Mishap = power_cut | boot_on_full_disk | tear_confirmed(u8)
type ModelProfile { settings: Text, file: Text, generation: Text }
type ModelTrial { settings: Text, file: Text, generation: Text, boots_left: Int, is_running: Bool }

type Model {
  confirmed: ModelProfile?,
  superseded: ModelProfile? = none,
  trial: ModelTrial? = none,
  rejected: ModelProfile? = none,
  stagings: Int = 0,
}

fn ModelTrial.profile(self) -> ModelProfile {
  ModelProfile { settings: @settings, file: @file, generation: @generation }
}

fn Model.fallback(self) -> Text { @confirmed?.settings else "" }

fn Model.stage(edit self, boots: Boots) {
  @stagings += 1
  @superseded = none
  @rejected = none
  settings = "profile {@stagings}"
  write_file("new.conf", settings)

  // It prints "staged in slot a: generation 7, …".
  words = profiles("stage new.conf --boots {boots}").stdout.words().list()
  @trial = ModelTrial {
    settings,
    file: "dev/slot-{words[3].trim_suffix(":")}",
    generation: words[5].trim_suffix(","),
    boots_left: boots,
    is_running: false,
  }
}

fn Model.boot(edit self) {
  if @trial is some(trial) and trial.boots_left > 0 {
    expect boot() == trial.settings
    @trial = ModelTrial { ..trial, boots_left: trial.boots_left - 1, is_running: true }
  } else {
    expect boot() == @fallback()
    if edit @trial is some(trial) { trial.is_running = false }
  }
}

fn Model.confirm(edit self) {
  trial = @trial else return
  expect profiles("confirm {trial.generation}").exit_code == if trial.is_running { 0 } else { 1 }
  if trial.is_running {
    @superseded = @confirmed
    @confirmed = trial.profile()
    @trial = none
  }
}

fn Model.reject(edit self) {
  trial = @trial else return
  expect profiles("reject {trial.generation}").exit_code == if @confirmed is none { 1 } else { 0 }
  if @confirmed is not none {
    @rejected = trial.profile()
    @trial = none
  }
}

fn Model.roll_back(edit self) {
  generation = @confirmed?.generation else return
  expect profiles("rollback {generation}").exit_code == if @superseded is none { 1 } else { 0 }
  if @superseded is not none {
    @rejected = @confirmed
    @confirmed = @superseded.take()
  }
}

fn Model.erase(edit self, side: Side) {
  file = "dev/slot-{side.name}"
  is_needed = @confirmed?.file == file
  expect profiles("erase {side.name}").exit_code == if is_needed { 1 } else { 0 }
  if is_needed { return }

  expect status().contains("slot {side.name}: empty\n")
  if @trial?.file == file { @trial = none }
  if @superseded?.file == file { @superseded = none }
  if @rejected?.file == file { @rejected = none }
}

fn Model.check_rejected(self) {
  generation = @rejected?.generation else return
  expect profiles("confirm {generation}").exit_code == 1
  expect profiles("reject {generation}").exit_code == if @confirmed is none { 1 } else { 0 }
}

fn Model.tear_trial(edit self, at: u8) {
  trial = @trial else return
  tear(trial.file, at)
  @trial = none
}

fn Model.suffer(edit self, mishap: Mishap) {
  match mishap {
    :power_cut => power_loss()
    :boot_on_full_disk => {
      set_disk_fault(:full, optional: true)
      expect boot() == @fallback()
      set_disk_fault(:ok)
    }
    :tear_confirmed(at) => if @confirmed is some(confirmed) {
      tear(confirmed.file, at)
      @confirmed = @superseded.take()
    }
  }
}

fn tear(file: Str, at: u8) {
  whole = read_file_bytes(file) else panic("a profile has a file")
  write_file(file, whole[..Int(at) % whole.size])
}

fn planted(name: Str, generation: u32, settings: Str) -> ModelProfile {
  plant_confirmed(name, generation, settings)
  ModelProfile { settings, file: "dev/{name}", generation: "{generation}" }
}

// The counter starts just short of the wrap, so that most runs cross it.
test "any sequence of commands, torn writes and mishaps matches the model" (
  steps: List<Step>,
  saves_to_wrap: Boots,
  has_superseded: Bool,
) with scenarios {
  scenarios.run(main.main, autostart: false, () => {
    generation = u32(4_294_967_296 - saves_to_wrap)
    var model = Model { confirmed: planted("slot-a", generation, "factory") }
    if has_superseded {
      model.superseded = planted("slot-b", generation - 1, "prototype")
    }

    for step in steps {
      match step {
        :stage(boots) => model.stage(boots)
        :boot => model.boot()
        :confirm => model.confirm()
        :back_out(:reject) => model.reject()
        :back_out(:rollback) => model.roll_back()
        :erase(side) => model.erase(side)
        :tear_trial(at) => model.tear_trial(at)
        :mishap(mishap) => model.suffer(mishap)
      }

      model.check_rejected()
    }

    // However it ended, the last confirmed profile is still there to fall back to.
    for _ in 0..4 { model.boot() }
  })
}
