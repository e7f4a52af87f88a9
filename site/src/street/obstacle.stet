// The things along a street that a house can hit.
import ../geometry/point { Point }
import ../geometry/polygon { distance_outside, overlaps }
import ../geometry/pose { Pose }

// Each is a square or a circle, which reaches `radius` from its middle to its side.
pub table Kind | noun: Str    | is_square: Bool | radius: F64 {
  cottage      | "a cottage"  | true            | 2.0
  shop         | "a shop"     | true            | 1.7
  tree         | "a tree"     | false           | 1.5
  fountain     | "a fountain" | false           | 1.1
  lamp         | "a lamppost" | false           | 0.45
}

pub data Obstacle { kind: Kind, pose: Pose }

// Whether it's within `margin` of a polygon that has no dents. Two polygons that don't overlap
// are closest at a corner of one of them.
pub fn Obstacle.is_near(self, polygon: [Point], margin: F64) -> Bool {
  from_middle = distance_outside(polygon, @pose.at)
  if from_middle <= @kind.radius + margin { return true }
  if not @kind.is_square or from_middle > @farthest() + margin { return false }
  square = @corners()
  overlaps(square, polygon)
    or square.any(corner => distance_outside(polygon, corner) <= margin)
    or polygon.any(corner => distance_outside(square, corner) <= margin)
}

// No part of it is farther than this from its middle.
pub fn Obstacle.farthest(self) -> F64 {
  @kind.radius * if @kind.is_square { 1.42 } else { 1.0 }
}

fn Obstacle.corners(self) -> List<Point> {
  corner = Point(@kind.radius, @kind.radius)
  List.filled_by(4, i => @pose.carry(corner.turned(F64(i) * 90.0)))
}

// Points that are close together all round its edge, with a square's corners among them.
pub fn Obstacle.rim(self) -> List<Point> {
  List.filled_by(48, i => {
    outward = Point(1.0, 0.0).turned(F64(i) * 7.5)
    stretch = if @kind.is_square { 1.0 / max(outward.x.abs(), outward.y.abs()) } else { 1.0 }
    @pose.carry(outward.times(@kind.radius * stretch))
  })
}

pub fn Obstacle.point_nearest(self, polygon: [Point]) -> Point {
  @rim().min_by(place => distance_outside(polygon, place)) else panic("it has a rim")
}
