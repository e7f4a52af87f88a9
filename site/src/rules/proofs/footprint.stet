// Why looking at a footprint's walls tells you what's inside it.
part of footprint

spec fn corner_after(footprint: Footprint, index: Int) -> Peg {
  require 0 <= index < footprint.corners.size

  footprint.corners[if index == footprint.corners.size - 1 { 0 } else { index + 1 }]
}

spec fn is_within_walls(footprint: Footprint, peg: Peg) -> Bool {
  every wall in 0..footprint.corners.size {
    side(footprint.corners[wall], corner_after(footprint, wall), peg) >= 0
  }
}

proof fn walls_decide_shelter(footprint: Footprint, peg: Peg) {
  claim is_within_walls(footprint, peg) == shelters(footprint, peg)

  if is_within_walls(footprint, peg) {
    prove every direction: Direction { reaches_as_far(footprint, direction, peg) } by {
      farthest_corner_shelters(footprint, direction, peg)
    }
  } else if shelters(footprint, peg) {
    prove every wall in 0..footprint.corners.size {
      side(footprint.corners[wall], corner_after(footprint, wall), peg) >= 0
    } by {
      sheltered_is_behind_wall(footprint, wall, peg)
    }
  }
}

// A barrier that's parallel to a wall stops against it, and has swept all that's beyond it.
proof fn sheltered_is_behind_wall(footprint: Footprint, wall: Int, peg: Peg) {
  require 0 <= wall < footprint.corners.size and shelters(footprint, peg)
  claim side(footprint.corners[wall], corner_after(footprint, wall), peg) >= 0

  spec (from, to) = (footprint.corners[wall], corner_after(footprint, wall))
  spec outward = Direction { x: to.y - from.y, y: from.x - to.x }

  // The farther a peg is to the right of the wall, the later that barrier gets to it.
  prove every other: Peg {
    outward.reach(other) == outward.reach(from) - side(from, to, other)
  }

  prove every corner in footprint.corners { side(from, to, corner) >= 0 }
  prove reaches_as_far(footprint, outward, peg)
}

proof fn farthest_corner_shelters(footprint: Footprint, direction: Direction, peg: Peg) {
  require is_within_walls(footprint, peg)
  claim reaches_as_far(footprint, direction, peg)

  spec corners = footprint.corners
  spec farthest = corners.max_by(corner => direction.reach(corner)) else never
  spec index = corners.find(farthest) else never
  spec before = if index == 0 { corners.size - 1 } else { index - 1 }
  wedge_shelters(corners[before], farthest, corner_after(footprint, index), direction, peg)
}

// If both walls fall back from a corner, so does everything between them.
proof fn wedge_shelters(before: Peg, corner: Peg, after: Peg, direction: Direction, peg: Peg) {
  require side(before, corner, after) > 0
  require side(before, corner, peg) >= 0 and side(corner, after, peg) >= 0
  require direction.reach(before) <= direction.reach(corner)
  require direction.reach(after) <= direction.reach(corner)
  claim direction.reach(peg) <= direction.reach(corner)

  // The way from the corner to the peg is a blend of the ways along its two walls.
  blend_is_not_positive(
    side(before, corner, after),
    direction.reach(peg) - direction.reach(corner),
    side(corner, after, peg),
    direction.reach(before) - direction.reach(corner),
    side(before, corner, peg),
    direction.reach(after) - direction.reach(corner),
  )
}

proof fn blend_is_not_positive(
  scale: Int,
  blend: Int,
  first_weight: Int,
  first: Int,
  second_weight: Int,
  second: Int,
) {
  require scale * blend == first_weight * first + second_weight * second
  require scale > 0 and first_weight >= 0 and second_weight >= 0 and first <= 0 and second <= 0
  claim blend <= 0
}

// A barrier from this direction meets the corner at `index`, and no other.
spec fn outward_at(footprint: Footprint, index: Int) -> Direction {
  require 0 <= index < footprint.corners.size
  claim every corner in footprint.corners {
    corner == footprint.corners[index]
      or result.reach(corner) < result.reach(footprint.corners[index])
  }

  corners = footprint.corners
  previous = if index == 0 { corners.size - 1 } else { index - 1 }
  (before, after) = (corners[previous], corner_after(footprint, index))
  outward = Direction { x: after.y - before.y, y: before.x - after.x }

  // It's the sum of the two walls' outward directions, and any other corner is behind one of them.
  prove every peg: Peg {
    outward.reach(peg)
      == outward.reach(corners[index])
        - side(before, corners[index], peg)
        - side(corners[index], after, peg)
  }

  prove every corner in corners {
    side(before, corners[index], corner) >= 0 and side(corners[index], after, corner) >= 0
  }

  outward
}
