import ./outlines { area }

const square = [Point(0.0, 0.0), Point(4.0, 0.0), Point(4.0, 4.0), Point(0.0, 4.0)]

test "clipping keeps the near side of a line" {
  expect area(clip(square, Point(1.0, 0.0), 1.0)) == 4.0
  expect area(clip(square, Point(1.0, 1.0), 4.0)) == 8.0
  expect clip(square, Point(1.0, 0.0), 4.0) == square
}

test "distance is measured to the nearest edge or corner" {
  expect distance_outside(square, Point(1.0, 1.0)) == 0.0
  expect distance_outside(square, Point(2.0, -3.0)) == 3.0
  expect distance_outside(square, Point(7.0, 8.0)) == 5.0
}

test "a dot and a line have no inside, even straight on from the line's end" {
  expect distance_outside(square[..1], Point(3.0, 4.0)) == 5.0
  expect distance_outside(square[..2], Point(7.0, 0.0)) == 3.0
  expect distance_outside(square[..2], Point(1.0, 0.0)) == 0.0
}
