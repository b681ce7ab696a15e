fn staged() -> Profile {
  Profile {
    generation: 7,
    state: :trial(Trial { boots_used: 0, boots_allowed: 3 }),
    settings: "brightness=80\n".bytes,
  }
}

test "a profile reads back" (profile: Profile) { expect decode(encode(profile)) == :holds(profile) }

test "a slot that's cut short anywhere is damaged" (profile: Profile) {
  whole = encode(profile)
  for size in 0..whole.size { expect decode(whole[..size]) == :damaged }
}

test "a slot with any bit flipped is damaged" {
  whole = encode(staged())
  for bit in 0..whole.size * 8 {
    var flipped = copy whole
    flipped[bit / 8] ^= u8(1) << (bit % 8)
    expect decode(flipped) == :damaged
  }
}

test "a write that's torn over an older profile gives one of the two, or damage" (
  older: Profile,
  newer: Profile,
) {
  (before, after) = (encode(older), encode(newer))
  for tear in 0..=min(before.size, after.size) {
    for torn in [concat([after[..tear], before[tear..]]), concat([before[..tear], after[tear..]])] {
      if torn != before and torn != after { expect decode(torn) == :damaged }
    }
  }
}

test "blank flash, and bytes after the end, are damage" {
  expect decode(List.filled(each(0, 8, 9, 4096), each(u8(0), u8(255)))) == :damaged
  expect decode(concat([encode(staged()), "\n"])) == :damaged
}

test "a whole slot in an unknown format isn't taken for damage" {
  contents = concat([magic, crc.crc32c(0, "from the future").be_bytes(), "from the future"])
  expect decode(contents) == :unreadable("its format is unknown")
}
