// The yard's grid. Its middle is (0, 0), x runs east, and y runs south, as it does on the screen.
// Everything here is in whole numbers, so nothing is ever rounded.

pub type Coordinate = Int where -6 <= it <= 6

// A whole grid point under the wrapper.
pub data Peg { x: Coordinate, y: Coordinate } where x * x + y * y <= 41

// Returns none for a point that the wrapper doesn't cover.
pub fn peg_at(x: Int, y: Int) -> Peg? {
  column = try Coordinate.of(x)
  row = try Coordinate.of(y)
  if column * column + row * row > 41 { return none }
  Peg { x: column, y: row }
}

// Lists the pegs row by row, from the north.
pub fn all_pegs() -> List<Peg> {
  claim every peg: Peg { result.has(peg) }

  var pegs = List<Peg>()
  for y in -6..=6 {
    for x in -6..=6 {
      invariant every peg: Peg {
        if peg.y < y or (peg.y == y and peg.x < x) { pegs.has(peg) }
      }

      if peg_at(x, y) is some(peg) { pegs.push(peg) }
    }
  }

  pegs
}

// This is for pegs that are written in the source, so it panics at one that's off the grid.
pub fn pegs_at(points: [(Int, Int)]) -> List<Peg> {
  points.map(((x, y)) => peg_at(x, y) else panic("a peg is outside the wrapper"))
}

// Says which side of the line from `from` to `to` a peg is on. It's positive on the right, negative
// on the left, and zero on the line.
pub fn side(from: Peg, to: Peg, peg: Peg) -> Int {
  (to.x - from.x) * (peg.y - from.y) - (to.y - from.y) * (peg.x - from.x)
}

expect all_pegs().size == 137
expect peg_at(5, 4) is not none and peg_at(6, 3) is none and peg_at(0, 7) is none
