// The wording of what the command prints.
import io
import ./generations { Generation }
import ./slot { Profile }
import ./slots { Entry, Refusal, Side, Slots }
import ./staging
import ./store { Inspection, Startup }

pub const may_have_changed = "the change may have been made, so check status"

pub fn staged(entry: Entry) -> Text {
  "staged in slot {entry.side.name}: {describe_profile(entry.profile)}\n"
}

pub fn rejected(generation: Generation, fallback: Generation) -> Text {
  "generation {generation} is rejected, and the next boot starts generation {fallback}\n"
}

pub fn erased(side: Side) -> Text { "slot {side.name} is empty\n" }

// Returns a line for each thing that went wrong, and one for the profile that was chosen.
pub fn boot_report(startup: Startup) -> List<Text> {
  var lines = List<Text>()
  for side in Side.all {
    match startup.found.at(side) {
      :damaged => lines.push("slot {side.name} is damaged")
      :unreadable(why) => lines.push("slot {side.name} can't be read: {why}")
      :empty | :holds(_) => {}
    }
  }

  if startup.lock_failure is some(e) {
    lines.push("no trial can start, because the store couldn't be locked: {e}")
  } else if startup.write_failure is some(e) {
    lines.push("the trial was skipped, because this boot couldn't be recorded: {e}")
  } else if startup.found.record_boot() is some(write) and write.profile.state is :expired {
    lines.push("generation {write.profile.generation} has used up its trial boots")
  }

  if startup.sync_failure is some(e) { lines.push(not_synced(e)) }
  if startup.chosen is some(entry) { lines.push("booting {describe_profile(entry.profile)}") }
  lines
}

pub fn not_synced(failure: io.Error) -> Text {
  "a power cut may undo an interrupted command, because the store couldn't be synced: {failure}"
}

pub fn not_listed(failure: io.Error) -> Text {
  "there may be a hidden copy of some settings, because the store couldn't be listed: {failure}"
}

pub fn status(inspection: Inspection) -> Text {
  var text =
    Side.all.map(side => "slot {side.name}: {describe_slot(inspection.found, side)}\n").join("")
  if inspection.leftovers is :present {
    text.add("a killed command left a hidden copy of some settings, which erase clears\n")
  }

  text
}

pub fn staging_refusal(reason: staging.Refusal) -> Text {
  match reason {
    :no_bytes => "nothing was changed, because the profile is empty"
    :too_large =>
      "nothing was changed, because the profile is larger than {staging.max_bytes} bytes"
    :changed_while_read => "nothing was changed, because the profile changed while it was read"
  }
}

pub fn refusal(reason: Refusal) -> Text {
  match reason {
    :unreadable_slot(side, why) =>
      "nothing was changed, because slot {side.name} can't be read: {why}"
    :linked_slots => "nothing was changed, because one slot is a link to the other"
    :nothing_to_boot => "there's no confirmed profile to boot"
    :not_on_trial(generation) => "generation {generation} isn't on trial"
    :never_booted(generation) => "generation {generation} hasn't been booted yet"
    :has_expired(generation) => "generation {generation} has expired, so stage it again"
    :was_rejected(generation) => "generation {generation} was rejected, so stage it again"
    :needs_rollback(generation) =>
      "generation {generation} is the last confirmed profile, so use rollback to withdraw it"
    :not_last_confirmed(generation) => "generation {generation} isn't the last confirmed profile"
    :no_fallback => "nothing was changed, because there's no confirmed profile to fall back to"
    :in_neither_slot(generation) => "generation {generation} isn't in either slot"
    :holds_last_confirmed(side) =>
      "nothing was changed, because slot {side.name} holds the last confirmed profile"
  }
}

fn describe_slot(found: Slots, side: Side) -> Text {
  match found.at(side) {
    :empty => "empty"
    :damaged => "damaged"
    :unreadable(why) => "can't be read: {why}"
    :holds(profile) if profile.state is :confirmed and found.last_confirmed()?.side != side =>
      "generation {profile.generation}, superseded"
    :holds(profile) => describe_profile(profile)
  }
}

fn describe_profile(profile: Profile) -> Text {
  state = match profile.state {
    :trial(trial) => "on trial, {trial.boots_used} of {trial.boots_allowed} boots used"
    :confirmed => "confirmed"
    :expired => "expired without being confirmed"
    :rejected(none) => "rejected"
    :rejected(some(reason)) => "rejected: {reason}"
  }

  "generation {profile.generation}, {state}"
}
