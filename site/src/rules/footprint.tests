import ./grid { all_pegs, pegs_at }

test "a string skips pegs that are inside, repeated or in the middle of a wall" {
  pegs = pegs_at([(0, 3), (1, 1), (4, 0), (2, 0), (0, 0), (4, 0)])
  expect Footprint.around(pegs)?.corners == pegs_at([(0, 0), (4, 0), (0, 3)])
}

test "pegs in one line make no footprint" {
  expect Footprint.around([]) is none
  expect Footprint.around(pegs_at([(0, 0), (1, 1), (3, 3)])) is none
}

test "a dent, a star and the wrong way round are all refused" {
  expect Footprint.from_corners(pegs_at([(0, 0), (4, 0), (1, 1), (0, 4)])) is none
  expect Footprint.from_corners(pegs_at([(0, -4), (2, 3), (-4, -1), (4, -1), (-2, 3)])) is none
  expect Footprint.from_corners(pegs_at([(0, 0), (0, 3), (4, 0)])) is none
}

test "a footprint covers its walls and its inside" {
  shed = Footprint.around(pegs_at([(0, 0), (3, 0), (0, 2)])) else panic("it's a triangle")
  covered = pegs_at([(0, 0), (1, 0), (2, 0), (3, 0), (0, 1), (1, 1), (0, 2)])
  expect all_pegs().filter(peg => shed.covers(peg)) == covered
}

test "a string goes round any pegs that aren't in one line" (pegs: List<Peg>) {
  if Footprint.around(pegs) is some(footprint) {
    expect pegs.all(peg => footprint.covers(peg))
    expect footprint.corners.all(corner => pegs.has(corner))
  } else {
    expect pegs.all(a => pegs.all(b => side(pegs[0], a, b) == 0))
  }
}
