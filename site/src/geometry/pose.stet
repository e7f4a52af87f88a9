// Where something stands, and how far it's turned clockwise.
import ./point { Point }

pub data Pose { at: Point, degrees: F64 }

// Takes a point that's measured on the thing to where it is in the world.
pub fn Pose.carry(self, place: Point) -> Point { place.turned(@degrees).plus(@at) }

pub fn Pose.carry_all(self, polygon: [Point]) -> List<Point> { polygon.map(place => @carry(place)) }

// Takes a point in the world to where it is on the thing.
pub fn Pose.carry_back(self, place: Point) -> Point { place.minus(@at).turned(-@degrees) }
