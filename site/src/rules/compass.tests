import ./grid { all_pegs }

test "the notches are where the barrier lines up with the grid" {
  expect notches.size == 32
  expect notches[..9].map(notch => notch.bearing) == [0, 18, 27, 34, 45, 56, 63, 72, 90]
  expect direction_of(0) == Direction { x: 0, y: -1 }
  expect direction_of(117) == Direction { x: 2, y: 1 }
}

test "aiming wraps round at north" {
  expect notch_after(342) == 0 and notch_before(0) == 342
  expect notch_after(19) == 27 and notch_before(19) == 18
  expect nearest_notch(-5.0) == 0 and nearest_notch(-100.0) == 252
  expect nearest_bearing(-0.2) == 0 and nearest_bearing(-0.8) == 359
}

test "each direction is within half a degree of its bearing" {
  bearing = each(0..360)
  direction = direction_of(bearing)
  expect nearest_bearing(degrees_toward(F64(direction.x), F64(direction.y))) == bearing
}

test "a bearing costs extra exactly when no two pegs line up with its barrier" {
  bearing = each(0..360)
  direction = direction_of(bearing)
  reaches = Set.of(all_pegs().map(peg => direction.reach(peg)))
  expect cost_of(bearing) == if reaches.size == 137 { 3 } else { 1 }
}
