// The store's rules. They look at the two slots and say what to write, and touch no files.
import ./generations { Generation }
import ./slot { BootLimit, Profile, Reason, Slot, Trial }

pub type Side = a | b

pub fn Side.other(self) -> Side {
  if self is :a { :b } else { :a }
}

pub data Slots { a: Slot, b: Slot }

// A profile, and the slot that it's in or is to be written to.
pub data Entry { side: Side, profile: Profile }

pub type WayOut = reject | rollback

// The write that rejects a profile, or none if it already is, and what the next boot starts.
pub data Rejection { write: Entry?, fallback: Generation }

// Why a command can't be carried out on the slots as they are.
pub type Refusal =
  | unreadable_slot(Side, reason: Text)
  | linked_slots  // One slot's file is a link to the other's.
  | nothing_to_boot
  | not_on_trial(Generation)
  | never_booted(Generation)
  | has_expired(Generation)
  | was_rejected(Generation)
  | needs_rollback(Generation)  // `reject` named the last confirmed profile.
  | not_last_confirmed(Generation)
  | no_fallback
  | in_neither_slot(Generation)
  | holds_last_confirmed(Side)  // `erase` named that profile's slot.

pub fn Slots.at(self, side: Side) -> read Slot {
  match side {
    :a => @a
    :b => @b
  }
}

fn Slots.entry(self, side: Side) -> Entry? {
  :holds(profile) = @at(side) else return none
  Entry { side, profile }
}

// The store never writes two generations that tie, but if it finds them, slot a always wins.
fn newer_of(take a: Entry?, take b: Entry?) -> Entry? {
  some(in_a) = a else return b
  some(in_b) = b else return a
  if generations.is_newer(in_b.profile.generation, in_a.profile.generation) { b } else { a }
}

fn Slots.newest(self) -> Entry? {
  claim (result is none) == (@a is not :holds(_) and @b is not :holds(_))
  claim if result is some(newest) { @at(newest.side) is :holds(held) and held == newest.profile }
  claim if result is some(newest) and @at(newest.side.other()) is :holds(rival) {
    not generations.is_newer(rival.generation, newest.profile.generation)
  }

  newer_of(@entry(:a), @entry(:b))
}

fn Slots.confirmed_entry(self, side: Side) -> Entry? {
  entry = try @entry(side)
  if entry.profile.state is :confirmed { entry } else { none }
}

pub fn Slots.last_confirmed(self) -> Entry? {
  claim (result is none) == (not is_confirmed(@a) and not is_confirmed(@b))
  claim if result is some(last) {
    @at(last.side) is :holds(held) and held == last.profile and held.state is :confirmed
  }

  claim if result is some(last) and @at(last.side.other()) is :holds(rival) {
    rival.state is not :confirmed
      or not generations.is_newer(rival.generation, last.profile.generation)
  }

  newer_of(@confirmed_entry(:a), @confirmed_entry(:b))
}

// Returns the profile that has this generation, whatever its state.
pub fn Slots.find(self, generation: Generation) -> Entry? {
  claim (result is none)
    == (not has_generation(@a, generation) and not has_generation(@b, generation))
  claim if result is some(named) {
    @at(named.side) is :holds(held) and held == named.profile and held.generation == generation
  }

  if @entry(:a) is some(in_a) and in_a.profile.generation == generation { return in_a }
  if @entry(:b) is some(in_b) and in_b.profile.generation == generation { return in_b }
  none
}

// A slot that can't be read may hold the last confirmed profile.
fn Slots.check_readable(self) {
  if @a is :unreadable(reason) { fail Refusal.unreadable_slot(:a, reason) }
  if @b is :unreadable(reason) { fail Refusal.unreadable_slot(:b, reason) }
}

// Returns the write that puts these settings on trial, in place of any earlier trial.
pub fn Slots.stage(self, take settings: List<u8>, boots: BootLimit) -> Entry {
  claim fails == (@a is :unreadable(_) or @b is :unreadable(_))
  claim if succeeds { spares_last_confirmed(self, result) }
  claim if succeeds { after(self, result).newest() == result }
  claim if succeeds { result.profile.settings.value == old settings }
  claim if succeeds {
    result.profile.state is :trial(trial) and trial.boots_used == 0 and trial.boots_allowed == boots
  }

  claim if succeeds and @newest() is some(newest) and newest.profile.state is :rejected(_) {
    result.side == newest.side
  }

  // The generation goes up by one, unless that would look older than the profile that's kept.
  claim if succeeds {
    match @newest()?.profile.generation {
      none => result.profile.generation == 1
      some(latest) => result.profile.generation == generations.next(latest)
        or (@at(result.side.other()) is :holds(kept)
          and not generations.is_newer(generations.next(latest), kept.generation))
    }
  }

  @check_readable()
  side = @side_to_stage()
  state = slot.State.trial(Trial { boots_used: 0, boots_allowed: boots })
  generation = @generation_for(side)
  Entry { side, profile: Profile { generation, state, settings: Frozen.of(settings) } }
}

// Until something is confirmed, each trial replaces the one before, so that an abandoned trial
// can't come back when its successor is damaged.
fn Slots.side_to_stage(self) -> Side {
  if @last_confirmed() is some(last) { last.side.other() } else { @newest()?.side else :a }
}

fn Slots.generation_for(self, side: Side) -> Generation {
  latest = @newest()?.profile.generation else return generations.first
  :holds(kept) = @at(side.other()) else return generations.next(latest)
  generations.for_save(latest, kept.generation)
}

// Returns the write that a boot starts with, if a profile is on trial. It counts the boot, or if
// none is left, it marks the trial as expired, so that it can't be confirmed afterward.
pub fn Slots.record_boot(self) -> Entry? {
  claim (result is not none) == (@newest()?.profile.state is some(:trial(_)))
  claim if result is some(write) {
    spares_last_confirmed(self, write) and is_update(self, write)
  }

  claim if result is some(write) and @newest()?.profile.state is some(:trial(was)) {
    if was.boots_used < was.boots_allowed {
      write.profile.state is :trial(now)
        and now.boots_used == was.boots_used + 1
        and now.boots_allowed == was.boots_allowed
    } else {
      write.profile.state is :expired
    }
  }

  var entry = try @newest()
  :trial(trial) = entry.profile.state else return none
  entry.profile.state = if trial.boots_used < trial.boots_allowed {
    :trial(Trial { ..trial, boots_used: trial.boots_used + 1 })
  } else {
    :expired
  }

  entry
}

// Returns the write that makes this generation permanent, or none if it already is.
//
// The caller names the generation that it saw start. The slots alone can't tell what's running,
// since a boot that couldn't write falls back and leaves the trial as it was.
pub fn Slots.confirm(self, generation: Generation) -> Entry? {
  claim never panics
  claim succeeds
    == (@a is not :unreadable(_)
      and @b is not :unreadable(_)
      and (@last_confirmed()?.profile.generation == generation or has_been_tried(self, generation)))
  claim if succeeds and result is none { @last_confirmed()?.profile.generation == generation }
  claim if succeeds and result is some(write) { confirms(self, write, generation) }
  claim if succeeds and result is some(write) { is_safe_to_tear(self, write) }

  @check_readable()
  if @last_confirmed()?.profile.generation == generation { return none }
  if @find(generation)?.profile.state is some(:rejected(_)) {
    fail Refusal.was_rejected(generation)
  }

  var entry = @newest() else fail Refusal.not_on_trial(generation)
  if entry.profile.generation != generation { fail Refusal.not_on_trial(generation) }
  match entry.profile.state {
    :trial(trial) => if trial.boots_used == 0 { fail Refusal.never_booted(generation) }
    :expired => fail Refusal.has_expired(generation)
    :confirmed | :rejected(_) => panic("those were dealt with above")
  }

  entry.profile.state = :confirmed
  entry
}

// Rejects the profile that has this generation, so that the one in the other slot is booted.
pub fn Slots.back_out(
  self,
  way: WayOut,
  generation: Generation,
  take reason: Reason?,
) -> Rejection {
  claim never panics
  claim succeeds
    == (may_back_out(self, way, generation, :a) or may_back_out(self, way, generation, :b))
  claim if succeeds {
    match result.write {
      some(write) => rejects(self, write, generation, old reason)
        and leaves_fallback(self, write, result.fallback)
      none => is_rejected(self, generation) and starts_confirmed(self, result.fallback)
    }
  }

  claim if succeeds and way is :reject and result.write is some(write) {
    spares_last_confirmed(self, write)
  }

  @check_readable()
  var entry = @entry_to_back_out(way, generation)
  kept = @confirmed_entry(entry.side.other()) else fail Refusal.no_fallback
  fallback = kept.profile.generation
  if not generations.is_newer(generation, fallback) { fail Refusal.no_fallback }
  if entry.profile.state is :rejected(_) { return Rejection { write: none, fallback } }

  entry.profile.state = :rejected(reason)
  Rejection { write: entry, fallback }
}

fn Slots.entry_to_back_out(self, way: WayOut, generation: Generation) -> Entry {
  if @find(generation) is some(named) and named.profile.state is :rejected(_) { return named }
  if @last_confirmed() is some(last) and last.profile.generation == generation {
    if way is :reject { fail Refusal.needs_rollback(generation) }
    return last
  }

  if way is :rollback { fail Refusal.not_last_confirmed(generation) }
  if @newest() is some(newest) and newest.profile.generation == generation { return newest }
  fail Refusal.not_on_trial(generation)
}

// Any slot may be erased but the last confirmed profile's, which the device needs to start.
pub fn Slots.check_erasable(self, side: Side) {
  claim succeeds
    == (@a is not :unreadable(_) and @b is not :unreadable(_) and @last_confirmed()?.side != side)
  claim if succeeds { is_safe_to_erase(self, side) }

  @check_readable()
  if @last_confirmed()?.side == side { fail Refusal.holds_last_confirmed(side) }
}

// The terms that the claims use.

// The newest profile has this generation, is on trial, and has been booted.
pub spec fn has_been_tried(slots: Slots, generation: Generation) -> Bool {
  slots.newest() is some(newest)
    and newest.profile.generation == generation
    and newest.profile.state is :trial(trial)
    and trial.boots_used > 0
}

// How many more times the newest profile may be booted as a trial. An older trial doesn't count.
pub spec fn boots_left(slots: Slots) -> Int {
  some(:trial(trial)) = slots.newest()?.profile.state else return 0
  trial.boots_allowed - trial.boots_used
}

// The write is the newest profile's, and leaves it on trial with one boot fewer to come.
pub spec fn spends_a_boot(slots: Slots, write: Entry) -> Bool {
  is_update(slots, write)
    and write.profile.state is :trial(_)
    and boots_left(after(slots, write)) == boots_left(slots) - 1
}

// The write makes the newest profile, which has this generation, the last confirmed one.
pub spec fn confirms(slots: Slots, write: Entry, generation: Generation) -> Bool {
  write.profile.generation == generation
    and is_update(slots, write)
    and after(slots, write).last_confirmed() == write
}

// This slot has that generation, in a state that the command is for, and the other slot has an
// older, confirmed profile.
spec fn may_back_out(slots: Slots, way: WayOut, generation: Generation, side: Side) -> Bool {
  slots.at(side) is :holds(named)
    and named.generation == generation
    and slots.at(side.other()) is :holds(kept)
    and kept.state is :confirmed
    and generations.is_newer(generation, kept.generation)
    and match named.state {
      :trial(_) | :expired => way is :reject
      :confirmed => way is :rollback
      :rejected(_) => true
    }
}

// The write marks the newest profile, which has this generation, as rejected for this reason.
pub spec fn rejects(slots: Slots, write: Entry, generation: Generation, reason: Reason?) -> Bool {
  write.profile.generation == generation
    and is_update(slots, write)
    and write.profile.state == :rejected(reason)
}

pub spec fn is_rejected(slots: Slots, generation: Generation) -> Bool {
  slots.newest() is some(newest)
    and newest.profile.generation == generation
    and newest.profile.state is :rejected(_)
}

// The next boot has no trial to start, and this generation is the last confirmed one.
pub spec fn starts_confirmed(slots: Slots, generation: Generation) -> Bool {
  boots_left(slots) == 0 and slots.last_confirmed()?.profile.generation == generation
}

// Whether the write is finished or torn, the next boot starts this confirmed generation. If it
// never begins, there's a confirmed profile too.
pub spec fn leaves_fallback(slots: Slots, write: Entry, fallback: Generation) -> Bool {
  starts_confirmed(after(slots, write), fallback)
    and starts_confirmed(replaced(slots, write.side, :damaged), fallback)
    and slots.last_confirmed() is not none
}

// No confirmed profile can be hiding in a slot that wasn't read, and with this slot empty, the last
// confirmed profile is still the same.
pub spec fn is_safe_to_erase(slots: Slots, side: Side) -> Bool {
  slots.a is not :unreadable(_)
    and slots.b is not :unreadable(_)
    and replaced(slots, side, :empty).last_confirmed() == slots.last_confirmed()
}

// The write changes nothing but the state of the newest profile.
spec fn is_update(slots: Slots, write: Entry) -> Bool {
  slots.newest() is some(newest)
    and write.side == newest.side
    and write.profile.generation == newest.profile.generation
    and write.profile.settings == newest.profile.settings
}

spec fn is_confirmed(held: Slot) -> Bool { held is :holds(profile) and profile.state is :confirmed }

spec fn has_generation(held: Slot, generation: Generation) -> Bool {
  held is :holds(profile) and profile.generation == generation
}

spec fn replaced(slots: Slots, side: Side, held: Slot) -> Slots {
  if side is :a { Slots { a: held, b: slots.b } } else { Slots { a: slots.a, b: held } }
}

spec fn after(slots: Slots, write: Entry) -> Slots {
  replaced(slots, write.side, :holds(write.profile))
}

// The write isn't to the last confirmed profile's slot, and if it's torn, that profile is still the
// last confirmed one.
spec fn is_safe_to_tear(slots: Slots, write: Entry) -> Bool {
  slots.last_confirmed()?.side != write.side
    and replaced(slots, write.side, :damaged).last_confirmed() == slots.last_confirmed()
}

// Nor does finishing the write change which profile that is.
spec fn spares_last_confirmed(slots: Slots, write: Entry) -> Bool {
  is_safe_to_tear(slots, write) and after(slots, write).last_confirmed() == slots.last_confirmed()
}
