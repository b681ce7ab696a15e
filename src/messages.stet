// The wording of what the command prints.
import ./slot { Profile }
import ./slots { Entry, Refusal, Side, Slots }

pub fn staged(entry: Entry) -> Text {
  "staged in slot {entry.side.name}: {describe_profile(entry.profile)}\n"
}

pub fn status(found: Slots) -> Text {
  Side.all.map(side => "slot {side.name}: {describe_slot(found, side)}\n").join("")
}

pub fn refusal(reason: Refusal) -> Text {
  match reason {
    :unreadable(side, why) => "nothing was changed, because slot {side.name} can't be read: {why}"
  }
}

fn describe_slot(found: Slots, side: Side) -> Text {
  match found.at(side) {
    :empty => "empty"
    :damaged => "damaged"
    :unreadable(why) => "can't be read: {why}"
    :holds(profile) if profile.state is :confirmed and found.last_confirmed()?.side != side =>
      "generation {profile.generation}, superseded"
    :holds(profile) => describe_profile(profile)
  }
}

fn describe_profile(profile: Profile) -> Text {
  state = match profile.state {
    :trial(trial) => "on trial, {trial.boots_used} of {trial.boots_allowed} boots used"
    :confirmed => "confirmed"
    :expired => "expired without being confirmed"
  }

  "generation {profile.generation}, {state}"
}
