// The first stage's picture.
import ../barrier
import ../game
import ../geometry/point { point_of }
import ../geometry/pose { Pose }
import ../geometry/rings { start_radius }
import ../geometry/wrapper { cut_of }
import ../rules/compass { direction_of, notches }
import ../rules/touch { Touch }
import ./barrier_control { BarrierControl }
import ./forecast { Marks }
import ./svg
import ./yard { Flags, Yard }

// The barrier is straight and the numbers stand in a ring, so a longer one would reach over them.
const waiting_radius = 7.4
const waiting_length = 4.4

pub view MeasureScene() {
  <BarrierControl>
    <Yard>
      if game.pose is some(pose) and game.forecast is some(now) {
        <WhiteSpaceOnYard pose={pose}/>
        <Marks now={now}/>
      }
    </Yard>
    <Notches/>
    <Flags corners={game.proved}/>
    if barrier.slide.running and barrier.cuts.last() is some(cut) {
      <g transform="rotate({cut.outward.angle()}) translate({cut.distance} 0)">
        <Beam length={13.0}/>
      </g>
    }
    if game.survey.touches_left() > 0 { <WaitingBarrier/> }
  </BarrierControl>
}

// The room round the trailer, turned and shifted to lie under the load as it stands in the yard.
view WhiteSpaceOnYard(pose: Pose) {
  live outline = svg.points(game.white_space_outline.map(place => pose.carry_back(place)))

  <g clip-path="url(#lawn)">
    <polygon class="casing" points={@outline}/>
    <polygon class="white-space" points={@outline}/>
  </g>
}

view Notches() {
  for notch in notches {
    <g transform="rotate({notch.bearing})">
      <path
        class="notch"
        class.used={game.survey.refusal(notch.bearing) == :already_made}
        d="M0 {-start_radius}v-0.4"
      />
      <text class="degrees" transform="translate(0 -8.75) rotate({-notch.bearing})">
        "{notch.bearing}"
      </text>
    </g>
  }
}

view WaitingBarrier() {
  live outward = cut_of(Touch { direction: direction_of(barrier.bearing), reach: 0 }).outward
  live backstop = game.proved.map(corner => point_of(corner).dot(@outward)).max()

  <g
    class="waiting"
    class.refused={barrier.refusal is not none}
    transform="rotate({@outward.angle()})"
  >
    // The barrier can't get past a proved corner, and this line helps to match it to a wall.
    if @backstop is some(distance) { <path class="backstop" d="M{distance} -6.5v13"/> }
    <g transform="translate({waiting_radius} 0)">
      <Beam length={waiting_length}/>
      <path class="arrow" d="M-0.15 -0.4L-0.65 0L-0.15 0.4Z"/>
    </g>
  </g>
}

// Its face is the line x = 0, and it pushes toward the west.
view Beam(length: F64) {
  <pattern
    id="stripes"
    width="1"
    height="1"
    patternUnits="userSpaceOnUse"
    patternTransform="rotate(40)"
  >
    <rect width="1" height="1" fill="#fffaf0"/>
    <rect width="1" height="0.5" fill="#e8622c"/>
  </pattern>
  <rect class="beam" y={-length / 2.0} width="0.46" height={length} rx="0.08" fill="url(#stripes)"/>
}
