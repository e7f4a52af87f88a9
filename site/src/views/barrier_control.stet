// Measure's picture as a control, which aims and pushes the barrier by pointer and by key.
import browser
import ../barrier
import ../double_press
import ../geometry/rings { yard_width }
import ../gesture { Gesture, Input }
import ../rules/compass { degrees_toward }
import ./svg

pub view BarrierControl(children: view()) {
  var gesture = Gesture.idle

  fn watch_fingers(yard: Element) {
    // One that's dragging the barrier doesn't scroll. `touch-action` can't say that of a part of an
    // <svg>.
    yard.on_touchmove(
      move => if @gesture is :dragging(_) { move.prevent_default() },
      passive: false,
    )

    // A second one makes it a pinch, wherever it lands.
    window.on_pointerdown(press => if not press.is_primary { @gesture.drop_barrier() })
  }

  fn hear(input: Input, event: PointerEvent) {
    place = svg.pointer_place(event, yard_width)
    effect = @gesture.hear(input, event, place.length())
    if effect.aims { barrier.aim_toward(degrees_toward(place.x, place.y)) }
    if effect.pushes { barrier.push() }
  }

  <svg
    class="yard"
    viewBox={svg.view_box(yard_width, yard_width)}
    tabindex="0"
    role="slider"
    aria-label="Barrier’s bearing"
    aria-valuemin="0"
    aria-valuemax="359"
    aria-valuenow={barrier.bearing}
    on.mount={watch_fingers(element)}
    on.pointerdown={hear(
      if double_press.is_second_half(event) { :second_half } else { :press },
      event,
    )}
    on.pointermove={hear(:move, event)}
    on.pointerup={hear(:release, event)}
    on.pointercancel={@gesture.drop_barrier()}
    on.click={hear(:click, event)}
    on.keydown.left.prevent={barrier.turn_counterclockwise()}
    on.keydown.right.prevent={barrier.turn_clockwise()}
    on.keydown.enter={if not event.repeat { barrier.push() }}
    on.keydown.space.prevent={if not event.repeat { barrier.push() }}
  >
    children()
  </svg>
}
