const top = u32.max_value()

test "the counter wraps to zero, which is newer than the top" {
  expect next(1) == 2 and next(top) == 0
  expect is_newer(0, top) and not is_newer(top, 0)
  expect is_newer(3, top - 3) and not is_newer(top - 3, 3)
}

test "neither is newer when they're equal or half a turn apart" {
  expect not is_newer(7, 7)
  expect not is_newer(half_turn, 0) and not is_newer(0, half_turn)
}

test "a run of trials never gets half a turn ahead of the confirmed profile" {
  expect for_save(latest: 9, kept: 5) == 10
  expect for_save(latest: half_turn + 3, kept: 5) == half_turn + 4
  expect for_save(latest: half_turn + 4, kept: 5) == 6
}
