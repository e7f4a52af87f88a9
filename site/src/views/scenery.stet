// The street and the truck, from above.
import ../geometry/point { Point, origin }
import ../geometry/pose { Pose }
import ../street/obstacle { Obstacle }
import ../street/street { Street }
import ./svg

// How far the truck's hitch is ahead of the middle of the trailer.
pub const hitch = 7.1

pub view Road(street: Street) {
  live last_step = F64(street.route.size - 1)
  live middle = svg.points(
    [street.pose_at(-300.0).at]
      + street.route.map(pose => pose.at)
      + [street.pose_at(@last_step + 300.0).at]
  )

  <polyline class="pavement" points={@middle}/>
  <polyline class="curb" points={@middle}/>
  <polyline class="road" points={@middle}/>
  <polyline class="dashes" points={@middle}/>
  <g transform={svg.transform(street.pose_at(@last_step))}>
    <rect class="plot" x="-7" y="-4.4" width="14" height="8.8" rx="0.8"/>
  </g>
}

pub view Roadside(street: Street) {
  for i, obstacle in street.obstacles key i {
    <g class="shadow" transform="translate(0.25 0.35) {svg.transform(obstacle.pose)}">
      size = obstacle.kind.radius
      <rect
        x={-size}
        y={-size}
        width={2.0 * size}
        height={2.0 * size}
        rx={if obstacle.kind.is_square { 0.0 } else { size }}
      />
    </g>
    <Feature obstacle={obstacle} tint={i % 3}/>
  }
}

// Each is drawn with a radius of 1, and fills exactly the shape that a load can hit.
view Feature(obstacle: Obstacle, tint: Int) {
  <g
    class="{obstacle.kind.name} tint-{tint}"
    transform="{svg.transform(obstacle.pose)} scale({obstacle.kind.radius})"
  >
    if obstacle.kind.is_square {
      <rect x="-1" y="-1" width="2" height="2"/>
    } else {
      <circle r="1"/>
    }
    match obstacle.kind {
      :cottage => {
        <path class="shade" d="M0 -1H1V1H0Z"/>
        <path class="bright" d="M0.3 0.3h0.3v0.35h-0.3Z"/>
      }
      :shop => {
        <path class="shade" d="M-0.4 -0.85H0.85V0.85H-0.4Z"/>
        <path class="awning" d="M-0.77 -0.8V1"/>
      }
      :tree => {
        <circle class="leaves" cx="-0.3" cy="-0.25" r="0.5"/>
        <circle class="leaves" cx="0.35" cy="-0.05" r="0.42"/>
        <circle class="leaves" cx="-0.05" cy="0.4" r="0.4"/>
      }
      :fountain => {
        <circle class="water" r="0.76"/>
        <circle class="bright" r="0.2"/>
      }
      :lamp => <circle class="bulb" r="0.5"/>
    }
  </g>
}

const parked_trailer = Pose { at: origin, degrees: 0.0 }
const parked_truck = Pose { at: Point(hitch, 0.0), degrees: 0.0 }

pub view Rig(trailer: Pose = parked_trailer, truck: Pose = parked_truck) {
  <polyline class="drawbar" points={svg.points([trailer.carry(Point(5.6, 0.0)), truck.at])}/>
  <g transform={svg.transform(trailer)}><Trailer/></g>
  <g transform={svg.transform(truck)}><Truck/></g>
}

view Trailer() {
  <path class="drawbar" d="M4 -0.8L5.6 0L4 0.8"/>
  for axle in -1..=1 {
    <rect class="tire" x={F64(axle) * 1.2 - 0.5} y="-1.75" width="1" height="3.5" rx="0.2"/>
  }
  <rect class="bed" x="-4" y="-1.4" width="8" height="2.8" rx="0.15"/>
  <path class="planks" d="M-4 -0.7h8M-4 0h8M-4 0.7h8"/>
}

// Its own hitch is at (0, 0).
view Truck() {
  <path class="tire" d="M-0.2 -1.2h0.9v2.4h-0.9ZM2.2 -1.2h0.9v2.4h-0.9Z"/>
  <rect class="cab" x="-0.4" y="-0.85" width="4" height="1.7" rx="0.4"/>
  <rect class="glass" x="1" y="-0.9" width="1.6" height="1.8" rx="0.35"/>
  <rect class="cab" x="0.8" y="-1" width="1.3" height="2" rx="0.25"/>
  <circle class="bulb" cx="1.45" r="0.25"/>
}
