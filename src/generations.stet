// The counter that tells the newer slot from the older one.
//
// It wraps to zero, so generations are compared as points on a circle: one is newer than another if
// it's ahead by less than half a turn (serial number arithmetic, as in RFC 1982).

pub type Generation = u32

pub const first: Generation = 1
const half_turn: u32 = 1 << 31

pub fn next(generation: Generation) -> Generation {
  claim result == if generation == 4_294_967_295 { 0 } else { generation + 1 }
  claim is_newer(result, generation)

  generation +% 1
}

pub fn is_newer(generation: Generation, other: Generation) -> Bool {
  0 < generation -% other < half_turn
}

// Wherever the counter stands, a later save is newer than an earlier one, and not the reverse.
pub proof fn later_is_newer(earlier: Generation, later: Generation, saves: Int) {
  require 1 <= saves <= 2_147_483_647, later == (earlier + saves) % 4_294_967_296

  claim is_newer(later, earlier) and not is_newer(earlier, later)
}

// Returns the generation for a save that follows `latest`, and has to be newer than `kept`, which
// is in the other slot.
//
// A long run of unconfirmed trials moves away from the confirmed profile, and at half a turn would
// look older than it. So at that point the count starts again just after `kept`.
pub fn for_save(latest: Generation, kept: Generation) -> Generation {
  claim is_newer(result, kept) and not is_newer(kept, result)
  claim if (Int(latest) - kept).floor_mod(4_294_967_296) < 2_147_483_647 { result == next(latest) }

  if is_newer(next(latest), kept) { next(latest) } else { next(kept) }
}
