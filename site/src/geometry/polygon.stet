// A polygon is a list of points, in clockwise order.
import ./point { Point, origin }

pub fn edges(polygon: [Point]) -> List<(Point, Point)> {
  List.filled_by(polygon.size, i => (polygon[i], polygon[(i + 1) % polygon.size]))
}

pub fn middle_of(corners: [Point]) -> Point {
  var total = origin
  for corner in corners { total = total.plus(corner) }

  total.times(1.0 / F64(corners.size))
}

// Keeps the part that's no farther out along `outward` than `limit`.
pub fn clip(polygon: [Point], outward: Point, limit: F64) -> List<Point> {
  var kept = List<Point>()
  for (from, to) in edges(polygon) {
    (from_excess, to_excess) = (from.dot(outward) - limit, to.dot(outward) - limit)
    if from_excess <= 0.0 { kept.push(from) }
    if from_excess * to_excess < 0.0 {
      kept.push(from.toward(to, from_excess / (from_excess - to_excess)))
    }
  }

  kept
}

// How far a point is from a polygon that has no dents. It's zero for a point inside. One corner
// makes a dot and two make a line, and neither has an inside.
pub fn distance_outside(polygon: [Point], place: Point) -> F64 {
  var nearest = F64.infinity(), is_inside = polygon.size >= 3
  for i, from in polygon {
    to = polygon[(i + 1) % polygon.size]
    if to.minus(from).cross(place.minus(from)) < -1e-9 { is_inside = false }
    nearest = min(nearest, distance_from_edge(from, to, place))
  }

  if is_inside { 0.0 } else { nearest }
}

fn distance_from_edge(from: Point, to: Point, place: Point) -> F64 {
  if from == to { return place.distance_to(from) }
  along = to.minus(from)
  share = (place.minus(from).dot(along) / along.dot(along)).clamp(0.0, 1.0)
  place.distance_to(from.toward(to, share))
}

// Whether two polygons that have no dents share any point. If they don't, one of them has an edge
// with all of the other outside it.
pub fn overlaps(first: [Point], second: [Point]) -> Bool {
  not has_edge_against(first, second) and not has_edge_against(second, first)
}

fn has_edge_against(polygon: [Point], other: [Point]) -> Bool {
  edges(polygon)
    .any(((from, to)) => other.all(place => to.minus(from).cross(place.minus(from)) < 0.0))
}

// The northwest and southeast corners of the box round some points.
pub fn extent(places: [Point]) -> (Point, Point) {
  var least = places[0], most = places[0]
  for place in places {
    least = Point(min(least.x, place.x), min(least.y, place.y))
    most = Point(max(most.x, place.x), max(most.y, place.y))
  }

  (least, most)
}
