import codec

fn staged() -> Profile {
  Profile {
    generation: 7,
    state: :trial(Trial { boots_used: 0, boots_allowed: 3 }),
    settings: Frozen.of("brightness=80\n".bytes),
  }
}

test "a profile reads back" (profile: Profile) { expect decode(encode(profile)) == :holds(profile) }

// The first release wrote these files, apart from the rejected ones. If the layout or the checksum
// changed, every other test would still pass, but an updated device would take its confirmed
// profile for damage.
test "slots that are already on devices still read" {
  (hex, generation, state) = each(
    (
      "534c4f5401983c138336040e13c74a0148776966693d6f6e0ac1a44482d913b7fa0102",
      u32(1),
      State.trial(Trial { boots_used: 1, boots_allowed: 2 }),
    ),
    ("534c4f546158b6a58336040e13c74a0148776966693d6f6e0ac0ae57", u32(1), State.confirmed),
    ("534c4f541a46ae398336040e13c74a0248776966693d6f6e0ac0bc85", u32(2), State.expired),
    ("534c4f54a78cccd98336040e13c74a0248776966693d6f6e0ac1389ee0", u32(2), State.rejected(none)),
    (
      "534c4f54b6c8d04e8336040e13c74a0248776966693d6f6e0ac1389e446461726b",
      u32(2),
      State.rejected("dark"),
    ),
  )

  contents = codec.from_hex(hex) else panic("it's written in hex")
  expect decode(contents)
    == :holds(Profile { generation, state, settings: Frozen.of("wifi=on\n".bytes) })
}

test "a slot that's cut short anywhere is damaged" (profile: Profile) {
  whole = encode(profile)
  for size in 0..whole.size { expect decode(whole[..size]) == :damaged }
}

test "a slot with any bit flipped is damaged" {
  whole = encode(staged())
  for bit in 0..whole.size * 8 {
    var flipped = copy whole
    flipped[bit / 8] ^= u8(1) << (bit % 8)
    expect decode(flipped) == :damaged
  }
}

test "a write that's torn over an older profile gives one of the two, or damage" (
  older: Profile,
  newer: Profile,
) {
  (before, after) = (encode(older), encode(newer))
  for tear in 0..=min(before.size, after.size) {
    for torn in [concat([after[..tear], before[tear..]]), concat([before[..tear], after[tear..]])] {
      if torn != before and torn != after { expect decode(torn) == :damaged }
    }
  }
}

test "blank flash, and bytes after the end, are damage" {
  expect decode(List.filled(each(0, 8, 9, 4096), each(u8(0), u8(255)))) == :damaged
  expect decode(concat([encode(staged()), "\n"])) == :damaged
}

test "a whole slot in an unknown format isn't taken for damage" {
  contents = concat([magic, crc.crc32c(0, "from the future").be_bytes(), "from the future"])
  expect decode(contents) == :unreadable("its format is unknown")
}
