// The outline of a house, or of a drawing of one.
import ./grid { Peg, side }
import ./touch { Direction }

part proofs/footprint

// The corners go clockwise, and each stands on a peg.
pub type Footprint { pub readonly corners: List<Peg> }
  claim has_no_dents(@corners)

// Each wall has all the other corners strictly on its right. That rules out a dent, a flat
// footprint, and a "corner" in the middle of a straight wall.
spec fn has_no_dents(corners: [Peg]) -> Bool {
  corners.size >= 3 and every wall in 0..corners.size {
    every other in 0..corners.size {
      end = if wall == corners.size - 1 { 0 } else { wall + 1 }
      other == wall or other == end or side(corners[wall], corners[end], corners[other]) > 0
    }
  }
}

// Returns none unless these are the corners of a footprint, in clockwise order.
pub fn Footprint.from_corners(corners: [Peg]) -> Footprint? {
  claim (result is not none) == has_no_dents(corners)
  claim if result is some(footprint) { footprint.corners == corners }

  if corners.size < 3 { return none }
  for wall in 0..corners.size {
    end = next_index(wall, corners.size)
    for other, corner in corners {
      if other == wall or other == end { continue }
      if side(corners[wall], corners[end], corner) <= 0 { return none }
    }
  }

  Footprint { corners }
}

fn next_index(index: Size, count: Size) -> Int {
  if index + 1 < count { index + 1 } else { 0 }
}

// The shape of a string that's pulled tight round these pegs, or none if they're all in one line.
pub fn Footprint.around(pegs: [Peg]) -> Footprint? {
  claim if result is some(footprint) {
    every corner in footprint.corners { pegs.has(corner) }
  }

  west_to_east = pegs.sorted_by(peg => (peg.x, peg.y))
  Footprint.from_corners(half_way_round(west_to_east) + half_way_round(west_to_east.reversed()))
}

// This is one half of Andrew's monotone chain. It leaves out the last peg, where the other half
// starts.
fn half_way_round(pegs: [Peg]) -> List<Peg> {
  claim every peg in result { pegs.has(peg) }

  var chain = List<Peg>()
  for peg in pegs {
    while chain.size >= 2 and side(chain[chain.size - 2], chain[chain.size - 1], peg) <= 0 {
      _ = chain.pop()
    }

    chain.push(peg)
  }

  _ = chain.pop()
  chain
}

pub fn Footprint.walls(self) -> List<(Peg, Peg)> {
  List.filled_by(@corners.size, i => (@corners[i], @corners[next_index(i, @corners.size)]))
}

// What "inside" means, with no mention of walls: from any direction, a barrier meets a corner no
// later than it gets to the peg.
pub spec fn shelters(footprint: Footprint, peg: Peg) -> Bool {
  every direction: Direction { reaches_as_far(footprint, direction, peg) }
}

pub spec fn reaches_as_far(footprint: Footprint, direction: Direction, peg: Peg) -> Bool {
  any corner in footprint.corners { direction.reach(corner) >= direction.reach(peg) }
}

// Whether a peg is inside the footprint or on one of its walls.
pub fn Footprint.covers(self, peg: Peg) -> Bool {
  claim result == shelters(self, peg)

  proof walls_decide_shelter(self, peg)
  @walls().all(((from, to)) => side(from, to, peg) >= 0)
}

pub fn Footprint.has_same_corners(self, pegs: [Peg]) -> Bool {
  claim result == every peg: Peg { @corners.has(peg) == pegs.has(peg) }

  @corners.all(corner => pegs.has(corner)) and pegs.all(peg => @corners.has(peg))
}

// No corner can be left out. A string round the others would cut it off.
pub proof fn every_corner_is_needed(house: Footprint, outline: Footprint, corner: Peg) {
  require every pin in outline.corners { house.corners.has(pin) }
  require house.corners.has(corner) and shelters(outline, corner)
  claim outline.corners.has(corner)

  spec index = house.corners.find(corner) else never
  spec outward = outward_at(house, index)
  prove reaches_as_far(outline, outward, corner)
}
