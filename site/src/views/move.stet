// The last stage, where the wrapper comes off and the camera follows the house down the street.
import ../drive
import ../game
import ../geometry/point { Point }
import ../geometry/pose { Pose }
import ../geometry/wrapper { cut_of, pressed_wrapper }
import ../street/street { step_length }
import ../street/trip { Trip }
import ./house { House }
import ./scenery { Rig, Road, Roadside, hitch }
import ./svg

pub view MoveScene(trip: Trip) {
  live trailer = game.street.pose_at(drive.step)
  live truck = game.street.pose_at(drive.step + hitch / step_length)
  live cargo = if trip.crash is some(:left_behind) { game.street.route[0] } else { @trailer }
  live wrapper = trip.pose.carry_all(pressed_wrapper(game.survey.touches.map(cut_of)))

  <svg
    class="trip"
    class.crashed={drive.is_over and trip.crash is some(:hit(_))}
    viewBox="-15 -13 34 26"
    role="img"
    aria-label="The house on its way"
  >
    <g transform="translate({-@trailer.at.x} {-@trailer.at.y})">
      <Meadow/>
      <Road street={game.street}/>
      <Roadside street={game.street}/>
      <Rig trailer={@trailer} truck={@truck}/>
      <g class="cargo" transform={svg.transform(@cargo)}>
        <polygon class="shadow" points={svg.points(trip.house)} transform="translate(0.25 0.35)"/>
        <House corners={trip.house}/>
        <polygon class="drawn" points={svg.points(game.drawn_load)}/>
        if not game.has_seen_house {
          <polygon class="unwrapping" points={svg.points(@wrapper)}/>
        }
      </g>
      if drive.is_over { <Ending trip={trip} trailer={@trailer}/> }
    </g>
  </svg>
}

view Meadow() {
  <pattern
    id="meadow"
    width="9"
    height="7"
    patternUnits="userSpaceOnUse"
    patternTransform="rotate(12)"
  >
    <path
      class="tuft"
      d="M1 1.6l0.2 0.4l0.1 -0.5m0 0.5l0.3 -0.4M5.5 5l0.2 0.4l0.1 -0.5m0 0.5l0.3 -0.4"
    />
    <path class="daisies" d="M6.5 1.5h0M7 1.9h0M2.6 5.2h0"/>
  </pattern>
  <rect x="-30" y="-70" width="190" height="140" fill="url(#meadow)"/>
}

view Ending(trip: Trip, trailer: Pose) {
  if trip.crash is some(:hit(snag)) {
    place = snag.obstacle.point_nearest(trailer.carry_all(trip.house))
    <g transform="translate({place.x} {place.y})">
      <polygon class="burst" points={svg.points(burst)}/>
    </g>
  } else if trip.crash is none {
    for i in 0..48 {
      <g transform="{svg.transform(trailer)} rotate({i * 137}) scale({0.6 + F64(i % 7) / 10.0})">
        <rect class="confetti" width="0.55" height="0.3" fill="hsl({i * 47} 85% 60%)"/>
      </g>
    }
  }
}

const burst: List<Point> =
  List.filled_by(18, i => Point(if i % 2 == 0 { 1.2 } else { 0.5 }, 0.0).turned(F64(i) * 20.0))
