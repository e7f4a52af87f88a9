// The real house from above, with a slope of tiles for each wall.
import ../geometry/point { Point }
import ../geometry/polygon { edges, middle_of }
import ./svg

pub view House(corners: List<Point>) {
  live peak = middle_of(corners)

  <polygon class="house" points={svg.points(corners)}/>
  for i, (from, to) in edges(corners) key i {
    <polygon
      class="slope"
      points={svg.points([from, to, @peak])}
      fill="hsl(13 66% {lightness(from, to)}%)"
    />
  }
  for row in 1..6 {
    <polygon
      class="tiles"
      points={svg.points(corners.map(corner => corner.toward(@peak, F64(row) / 6.0)))}
    />
  }
  <g transform="translate({@peak.x} {@peak.y})">
    <rect class="chimney" x="-0.3" y="-0.3" width="0.6" height="0.6"/>
    for puff in 0..3 {
      <circle class="smoke" r="0.3" style.animation-delay="{puff}s"/>
    }
  </g>
}

// Slopes that face the sun are paler.
fn lightness(from: Point, to: Point) -> Int {
  (51.0 + 12.0 * (to.minus(from).angle() + 35.0).to_radians().cos()).to_int_clamped()
}
