import ./grid { pegs_at }
import ./touch { Direction, slide_barrier }

type Small = Int where -3 <= it <= 3

fn touches_of_cottage(directions: [(Small, Small)]) -> List<Touch> {
  corners = pegs_at([(-3, -2), (3, -2), (3, 2), (-3, 2)])
  cottage = Footprint.from_corners(corners) else panic("it's a rectangle")
  directions.map(((x, y)) => slide_barrier(cottage, Direction { x, y }))
}

test "with no touches, every peg is possible and none is proved" {
  expect possible_pegs([]).size == 137 and proved_corners([]).is_empty()
}

test "two barriers that cross at a corner don't prove it, but a third does" {
  expect proved_corners(touches_of_cottage([(1, 0), (0, 1)])).is_empty()
  expect proved_corners(touches_of_cottage([(1, 0), (0, 1), (1, 1)])) == pegs_at([(3, 2)])
}

test "the same barrier three times proves nothing" {
  expect proved_corners(touches_of_cottage([(1, 0), (1, 0), (2, 0)])).is_empty()
}

test "a box that fits exactly still proves no corner, since a diamond would fit it too" {
  touches = touches_of_cottage([(1, 0), (0, 1), (-1, 0), (0, -1)])
  expect possible_pegs(touches).size == 7 * 5 and proved_corners(touches).is_empty()
}

test "the grid can prove a corner with two touches" {
  // The first line meets (1, 5), (3, 2) and (5, -1). The second meets (0, 4), (3, 2) and (6, 0).
  expect proved_corners(touches_of_cottage([(3, 2), (2, 3)])).is_empty()

  // This one meets only (5, 2) and (3, 5), and a touch from the south rules out the second.
  slanted = Touch { direction: Direction { x: 3, y: 2 }, reach: 19 }
  south = Touch { direction: Direction { x: 0, y: 1 }, reach: 4 }
  expect proved_corners([slanted]).is_empty()
  expect proved_corners([slanted, south]) == pegs_at([(5, 2)])
}

test "any corner that isn't proved could be missing from another house" (
  pegs: List<Peg>,
  directions: List<(Small, Small)>,
) {
  house = Footprint.around(pegs) else return
  touches = directions.map(((x, y)) => slide_barrier(house, Direction { x, y }))
  proved = proved_corners(touches)
  for corner in house.corners {
    other = Footprint.around(possible_pegs(touches).filter(peg => peg != corner)) else continue
    feels_the_same = touches.all(touch => slide_barrier(other, touch.direction) == touch)
    expect feels_the_same == not proved.has(corner)
  }
}
