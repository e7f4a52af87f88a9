// How a house is set on the trailer. The Crane has a Grip in the yard, and a Placement, which is
// the three sliders. Together they give the Pose that carries the yard onto the trailer.
import ../geometry/point { Point, point_of }
import ../geometry/polygon
import ../geometry/pose { Pose }
import ../rules/footprint { Footprint }

pub const max_turn = 180.0
pub const max_shift = 2.0

// The point in the yard that the crane holds the load by.
pub type Grip = Point where is_among_pegs(it)

// A grip is the middle of some pegs, so it's never farther out than they go.
pub fn is_among_pegs(place: Point) -> Bool {
  -6.0 <= place.x <= 6.0 and -6.0 <= place.y <= 6.0 and place.dot(place) <= 41.0
}

pub fn grip_on(footprint: Footprint) -> Grip { polygon.middle_of(footprint.corners.map(point_of)) }

// The crane turns the load about its grip, and sets that point down this far forward and to the
// right of the middle of the trailer.
pub data Placement { degrees: F64 = 0.0, forward: F64 = 0.0, right: F64 = 0.0 }

pub fn Placement.shifted(self, shift: Point) -> Placement {
  Placement { degrees: @degrees, forward: @forward + shift.x, right: @right + shift.y }
}

// The nearest placement that the crane can manage, which works in whole degrees and in tenths.
pub fn Placement.settled(self) -> Placement {
  Placement {
    degrees: @degrees.round(),
    forward: settled_shift(@forward),
    right: settled_shift(@right),
  }
}

// Whether the sliders or a drag could have left it like this.
pub fn Placement.is_settled(self) -> Bool { self == @settled() and @degrees.abs() <= max_turn }

fn settled_shift(shift: F64) -> F64 {
  tenths = (shift.clamp(-max_shift, max_shift) * 10.0).round().to_int_clamped()
  F64(tenths) / 10.0
}

// Takes all that's in the yard onto the trailer, the real house included.
pub fn Placement.pose_about(self, grip: Point) -> Pose {
  Pose { at: Point(@forward, @right).minus(grip.turned(@degrees)), degrees: @degrees }
}

pub fn Placement.pose_for(self, gripped: Footprint) -> Pose { @pose_about(grip_on(gripped)) }

// All that says where the load is. It has no grip until Load first opens. It can have a placement
// before that, from a job that was saved before grips were kept.
pub data Crane { grip: Grip? = none, placement: Placement = Placement {} }
  where placement.is_settled()

pub fn Crane.pose(self) -> Pose? { @placement.pose_about(try @grip) }

pub fn load_of(footprint: Footprint, pose: Pose) -> List<Point> {
  pose.carry_all(footprint.corners.map(point_of))
}

// Centers a house on the trailer, turned so that it's as narrow as it can be.
pub fn narrowest_placement(house: Footprint) -> Placement {
  turns = house.walls().map(((from, to)) => -point_of(to).minus(point_of(from)).angle().round())
  degrees = turns.min_by(turn => bounds(house, turn).width) else panic("it has walls")
  middle = bounds(house, degrees).middle
  Placement { degrees, forward: -middle.x, right: -middle.y }.settled()
}

data Bounds { middle: Point, width: F64 }

fn bounds(house: Footprint, degrees: F64) -> Bounds {
  (least, most) = polygon.extent(load_of(house, Placement { degrees }.pose_for(house)))
  Bounds { middle: least.toward(most, 0.5), width: most.y - least.y }
}
