// Load's sliders, which each set one part of the placement.
import ../game
import ../history { Drag }
import ../street/placement { Placement, max_shift, max_turn }

pub table Axis | label: Str | limit: F64 | step: F64 {
  turn         | "Turn"     | max_turn   | 1.0
  forward      | "Forward"  | max_shift  | 0.1
  sideways     | "Sideways" | max_shift  | 0.1
}

fn Axis.amount_in(self, placement: Placement) -> F64 {
  match self {
    :turn => placement.degrees
    :forward => placement.forward
    :sideways => placement.right
  }
}

fn Axis.set_in(self, placement: Placement, amount: F64) -> Placement {
  match self {
    :turn => Placement { ..placement, degrees: amount }
    :forward => Placement { ..placement, forward: amount }
    :sideways => Placement { ..placement, right: amount }
  }
}

fn Axis.reading(self, amount: F64) -> Text {
  if self == :turn { "{amount.to_int_clamped()}°" } else { amount.to_fixed(1) }
}

const slider_keys = [
  "ArrowLeft", "ArrowRight", "ArrowUp", "ArrowDown", "PageUp", "PageDown", "Home", "End",
]

pub view Slider(axis: Axis) {
  // The browser ends a drag with a change event, but sends none if it's back where it began, and
  // sends one for each repeat of a key that's held. So each press has its say too.
  var drag = Drag.not_begun
  live amount = axis.amount_in(game.placement)

  fn slide(to: F64) {
    game.set_placement(axis.set_in(game.placement, to), @drag)
    @drag = :under_way
  }

  fn hear_key(event: KeyEvent) {
    if slider_keys.has(event.key) {
      @drag = if event.repeat { :under_way } else { :not_begun }
    }
  }

  <div class="slider">
    <span>{axis.label}</span>
    <input
      type="range"
      aria-label={axis.label}
      min={-axis.limit}
      max={axis.limit}
      step={axis.step}
      value={@amount}
      on.pointerdown={@drag = :not_begun}
      on.keydown={hear_key(event)}
      on.input={slide(value)}
      on.change={@drag = :not_begun}
    />
    <span class="reading">{axis.reading(@amount)}</span>
  </div>
}
