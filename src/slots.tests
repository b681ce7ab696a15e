const top = u32.max_value()

// Each profile's settings name its generation, so that a mix-up shows.
fn profile(generation: u32, state: slot.State) -> Profile {
  Profile { generation, state, settings: Frozen.of("profile {generation}".bytes) }
}

fn confirmed(generation: u32) -> Slot { :holds(profile(generation, :confirmed)) }

fn on_trial(generation: u32, boots_used: Int) -> Slot {
  :holds(profile(generation, :trial(Trial { boots_used, boots_allowed: 2 })))
}

fn staged_at(a: Slot, b: Slot) -> (Side, u32) {
  write = Slots { a, b }.stage("new".bytes, 2)
  (write.side, write.profile.generation)
}

test "the last confirmed profile is the newer of two, across the wrap too" {
  expect Slots { a: confirmed(1), b: confirmed(2) }.last_confirmed()?.side == :b
  expect Slots { a: confirmed(0), b: confirmed(top) }.last_confirmed()?.side == :a
  expect Slots { a: confirmed(top), b: confirmed(0) }.last_confirmed()?.side == :b
  expect Slots { a: confirmed(1), b: on_trial(2, 1) }.last_confirmed()?.side == :a
  expect Slots { a: :damaged, b: on_trial(2, 1) }.last_confirmed() is none
}

test "staging alternates between the slots as profiles are confirmed" {
  expect staged_at(:empty, :empty) == (:a, 1)
  expect staged_at(confirmed(1), :empty) == (:b, 2)
  expect staged_at(confirmed(1), confirmed(2)) == (:a, 3)
  expect staged_at(confirmed(top), confirmed(top - 1)) == (:b, 0)
}

test "a trial replaces the trial before it, or a damaged slot" {
  expect staged_at(confirmed(1), on_trial(2, 1)) == (:b, 3)
  expect staged_at(on_trial(0, 2), confirmed(top)) == (:a, 1)
  expect staged_at(:damaged, on_trial(2, 0)) == (:b, 3)
  expect staged_at(:damaged, confirmed(4)) == (:a, 5)
}

test "nothing is staged beside a slot that can't be read" {
  expect staged_at(confirmed(1), :unreadable("denied")) fails :unreadable_slot(:b, "denied")
}
