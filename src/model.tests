// A plain model of the spec. It has no slots and no generations to compare: it just remembers the
// last confirmed profile and the one on trial.
import server/scenarios { read_file_bytes, write_file }
import ./helpers { boot, plant_confirmed, profiles }
import ./main

type Boots = Int where 1 <= it <= 3
type Step = stage(Boots) | boot | confirm | tear_trial(u8)
type ModelTrial { settings: Text, file: Text, generation: Text, boots_left: Int, is_running: Bool }
type Model { confirmed: Text, trial: ModelTrial? = none, stagings: Int = 0 }

fn Model.stage(edit self, boots: Boots) {
  @stagings += 1
  settings = "profile {@stagings}"
  write_file("new.conf", settings)

  // It prints "staged in slot a: generation 7, …".
  words = profiles("stage new.conf --boots {boots}").stdout.words().list()
  @trial = ModelTrial {
    settings,
    file: "dev/slot-{words[3].trim_suffix(":")}",
    generation: words[5].trim_suffix(","),
    boots_left: boots,
    is_running: false,
  }
}

fn Model.boot(edit self) {
  if @trial is some(trial) and trial.boots_left > 0 {
    expect boot() == trial.settings
    @trial = ModelTrial { ..trial, boots_left: trial.boots_left - 1, is_running: true }
  } else {
    expect boot() == @confirmed
    if edit @trial is some(trial) { trial.is_running = false }
  }
}

fn Model.confirm(edit self) {
  trial = @trial else return
  expect profiles("confirm {trial.generation}").exit_code == if trial.is_running { 0 } else { 1 }
  if trial.is_running { (@confirmed, @trial) = (trial.settings, none) }
}

fn Model.tear_trial(edit self, at: u8) {
  trial = @trial else return
  whole = read_file_bytes(trial.file) else panic("a trial has a file")
  write_file(trial.file, whole[..Int(at) % whole.size])
  @trial = none
}

// The counter starts just short of the wrap, so that most runs cross it.
test "any sequence of commands and torn writes matches the model" (
  steps: List<Step>,
  saves_to_wrap: Boots,
) with scenarios {
  scenarios.run(main.main, autostart: false, () => {
    plant_confirmed("slot-a", u32(4_294_967_296 - saves_to_wrap), "factory")
    var model = Model { confirmed: "factory" }
    for step in steps {
      match step {
        :stage(boots) => model.stage(boots)
        :boot => model.boot()
        :confirm => model.confirm()
        :tear_trial(at) => model.tear_trial(at)
      }
    }

    // However it ended, the last confirmed profile is still there to fall back to.
    for _ in 0..4 { model.boot() }
  })
}
