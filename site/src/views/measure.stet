// The first stage's picture, where the barrier is aimed and pushed with the pointer.
import browser
import ../barrier { track_radius }
import ../double_press
import ../game
import ../geometry/point { point_of }
import ../geometry/pose { Pose }
import ../geometry/wrapper { cut_of }
import ../rules/compass { degrees_toward, direction_of, notches }
import ../rules/touch { Touch }
import ./forecast { Marks }
import ./svg
import ./yard { Flags, Yard, lawn_radius, yard_width }

// The barrier is straight and the numbers stand in a ring, so a longer one would reach over them.
const waiting_radius = 7.4
const waiting_length = 4.4

pub view MeasureScene() {
  // The pointer that's holding the barrier.
  var holder: Int? = none

  // A finger on the lawn may be scrolling or zooming, so it waits for the browser to call it a tap.
  var may_be_tap = false

  fn watch_fingers(yard: Element) {
    // One that's dragging the barrier doesn't scroll. `touch-action` can't say that of a part of an
    // <svg>.
    yard.on_touchmove(move => if @holder is not none { move.prevent_default() }, passive: false)

    // A second one makes it a pinch, wherever it lands.
    window.on_pointerdown(press => if not press.is_primary { @holder = none })
  }

  fn aim(event: PointerEvent) {
    place = svg.pointer_place(event, yard_width)

    // Someone who drags the barrier in by hand keeps the aim that they set off with.
    if @holder is not none and (@holder != event.id or place.length() < track_radius - 1.0) {
      return
    }

    barrier.aim_toward(degrees_toward(place.x, place.y))
  }

  fn take_hold(event: PointerEvent) {
    @may_be_tap = false
    if event.button != 0 or @holder is not none or double_press.is_second_half(event) { return }
    is_on_lawn = svg.pointer_place(event, yard_width).length() < lawn_radius
    if is_on_lawn and (event.touch or event.pen) {
      @may_be_tap = true
    } else {
      aim(event)
      @holder = event.id
    }
  }

  fn follow(event: PointerEvent) {
    if @holder is not none or not event.touch { aim(event) }
  }

  fn tap(event: PointerEvent) {
    if not @may_be_tap { return }
    @may_be_tap = false
    aim(event)
    barrier.push()
  }

  fn let_go(event: PointerEvent) {
    if @holder != event.id { return }
    @holder = none
    if svg.pointer_place(event, yard_width).length() <= yard_width / 2.0 { barrier.push() }
  }

  <svg
    class="yard"
    viewBox="-9.5 -9.5 19 19"
    tabindex="0"
    role="slider"
    aria-label="Barrier’s bearing"
    aria-valuemin="0"
    aria-valuemax="359"
    aria-valuenow={barrier.bearing}
    on.mount={watch_fingers(element)}
    on.pointerdown={take_hold(event)}
    on.pointermove={follow(event)}
    on.pointerup={let_go(event)}
    on.pointercancel={@holder = none}
    on.click={tap(event)}
    on.keydown.left.prevent={barrier.turn_counterclockwise()}
    on.keydown.right.prevent={barrier.turn_clockwise()}
    on.keydown.enter={if not event.repeat { barrier.push() }}
    on.keydown.space.prevent={if not event.repeat { barrier.push() }}
  >
    <Yard>
      if game.pose is some(pose) and game.forecast is some(now) {
        <WhiteSpaceOnYard pose={pose}/>
        <Marks now={now}/>
      }
    </Yard>
    <Notches/>
    <Flags corners={game.proved}/>
    if barrier.slide.running and barrier.cuts.last() is some(cut) {
      <g transform="rotate({cut.outward.angle()}) translate({cut.distance} 0)">
        <Beam length={13.0}/>
      </g>
    }
    if game.survey.touches_left() > 0 { <WaitingBarrier/> }
  </svg>
}

// The room round the trailer, turned and shifted to lie under the load as it stands in the yard.
view WhiteSpaceOnYard(pose: Pose) {
  live outline = svg.points(game.white_space_outline.map(place => pose.carry_back(place)))

  <g clip-path="url(#lawn)">
    <polygon class="casing" points={@outline}/>
    <polygon class="white-space" points={@outline}/>
  </g>
}

view Notches() {
  for notch in notches {
    <g transform="rotate({notch.bearing})">
      <path
        class="notch"
        class.used={game.survey.refusal(notch.bearing) == :already_made}
        d="M0 -7.7v-0.4"
      />
      <text class="degrees" transform="translate(0 -8.75) rotate({-notch.bearing})">
        "{notch.bearing}"
      </text>
    </g>
  }
}

view WaitingBarrier() {
  live outward = cut_of(Touch { direction: direction_of(barrier.bearing), reach: 0 }).outward
  live backstop = game.proved.map(corner => point_of(corner).dot(@outward)).max()

  <g
    class="waiting"
    class.refused={barrier.refusal is not none}
    transform="rotate({@outward.angle()})"
  >
    // The barrier can't get past a proved corner, and this line helps to match it to a wall.
    if @backstop is some(distance) { <path class="backstop" d="M{distance} -6.5v13"/> }
    <g transform="translate({waiting_radius} 0)">
      <Beam length={waiting_length}/>
      <path class="arrow" d="M-0.15 -0.4L-0.65 0L-0.15 0.4Z"/>
    </g>
  </g>
}

// Its face is the line x = 0, and it pushes toward the west.
view Beam(length: F64) {
  <pattern
    id="stripes"
    width="1"
    height="1"
    patternUnits="userSpaceOnUse"
    patternTransform="rotate(40)"
  >
    <rect width="1" height="1" fill="#fffaf0"/>
    <rect width="1" height="0.5" fill="#e8622c"/>
  </pattern>
  <rect class="beam" y={-length / 2.0} width="0.46" height={length} rx="0.08" fill="url(#stripes)"/>
}
