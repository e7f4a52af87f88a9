// The third stage's pictures. They show what the player knows, and never the hidden house.
import ../game
import ../geometry/point { Point, point_of }
import ../geometry/polygon { extent }
import ../geometry/pose { Pose }
import ../history { Drag }
import ../street/placement { Placement, load_of }
import ./forecast { Marks }
import ./scenery { Rig, Road, Roadside }
import ./svg
import ./yard { Flag }

const deck_width = 22.0
const deck_height = 14.0
const knob_distance = 3.6

// A press this near the knob takes hold of it, and any other takes hold of the load.
const knob_reach = 1.2

// A pointer that's down on the deck, and how things stood when it was pressed.
data Hold { pointer: Int, is_on_knob: Bool, from: Point, placement: Placement }

// Only the main button takes hold.
fn hold_by(press: PointerEvent, knob: Point, placement: Placement) -> Hold? {
  if press.button != 0 { return none }
  from = svg.pointer_place(press, deck_width)
  Hold { pointer: press.id, is_on_knob: from.distance_to(knob) < knob_reach, from, placement }
}

pub view LoadScene() {
  <div class="loading" class.in-doubt={not game.is_certain}>
    <Deck/>
    <StreetMap/>
  </div>
}

view Deck() {
  var hold: Hold? = none
  var drag = Drag.not_begun
  live pivot = Point(game.placement.forward, game.placement.right)
  live knob = @pivot.plus(Point(knob_distance, 0.0).turned(game.placement.degrees))

  fn take_hold(event: PointerEvent) {
    if @hold is not none { return }
    @hold = hold_by(event, @knob, game.placement)
    @drag = :not_begun
  }

  fn follow(event: PointerEvent) {
    held = @hold else return
    if held.pointer != event.id { return }
    place = svg.pointer_place(event, deck_width)
    wanted = if held.is_on_knob {
      Placement { ..held.placement, degrees: place.minus(@pivot).angle() }
    } else {
      held.placement.shifted(place.minus(held.from))
    }

    game.set_placement(wanted, @drag)
    @drag = :under_way
  }

  fn let_go(event: PointerEvent) {
    if @hold?.pointer == event.id { @hold = none }
  }

  <svg
    class="deck"
    viewBox={svg.view_box(deck_width, deck_height)}
    role="img"
    aria-label="The load on the trailer"
    on.pointerdown={take_hold(event)}
    on.pointermove={follow(event)}
    on.pointerup={let_go(event)}
    on.pointercancel={let_go(event)}
  >
    <polygon class="white-space" points={svg.points(game.white_space_outline)}/>
    <Rig/>
    <clipPath id="white-space"><polygon points={svg.points(game.white_space_outline)}/></clipPath>
    if game.pose is some(pose) { <Load pose={pose}/> }
    <polyline class="lever" points={svg.points([@pivot, @knob])}/>
    <g class="knob" transform="translate({@knob.x} {@knob.y})">
      <circle r="0.5"/>
      <path d="M0.24 0.08A0.25 0.25 0 1 1 0.2 -0.14M0.24 -0.3V-0.1H0.04"/>
    </g>
  </svg>
}

view Load(pose: Pose) {
  live worst_outline = svg.points(load_of(game.worst_case, pose))

  <polygon class="worst" points={@worst_outline}/>
  if game.drawing is not none {
    <polygon class="load" points={svg.points(game.drawn_load)}/>
    <polygon class="fitting" points={svg.points(game.drawn_load)} clip-path="url(#white-space)"/>
  }

  // This keeps the worst case in sight where a drawing runs along it.
  <polygon class="stitches" points={@worst_outline}/>
  if game.forecast is some(now) {
    <g transform={svg.transform(pose)}><Marks now={now}/></g>
  }
  for corner in game.proved key (corner.x, corner.y) { <Flag at={pose.carry(point_of(corner))}/> }
}

view StreetMap() {
  live corners = extent(game.street.route.map(pose => pose.at))
  live size = @corners.1.minus(@corners.0)

  <svg
    class="map"
    viewBox="{@corners.0.x - 9.0} {@corners.0.y - 8.0} {@size.x + 18.0} {@size.y + 16.0}"
    role="img"
    aria-label="A map of {game.job.street}"
  >
    <Road street={game.street}/>
    <Roadside street={game.street}/>
    <Rig/>
    <polygon class="fitting" points={svg.points(game.drawn_load)}/>
    if game.expected_crash is some(:hit(snag)) {
      <polygon
        class="ghost"
        points={svg.points(game.drawn_load)}
        transform={svg.transform(game.street.route[snag.step])}
      />
      <circle
        class="snag"
        r={snag.obstacle.farthest() + 0.3}
        transform={svg.transform(snag.obstacle.pose)}
      />
    }
  </svg>
}
