// The third stage's words and sliders.
import ../drive
import ../game
import ../geometry/point { origin }
import ../street/obstacle { Kind }
import ../street/placement { Placement, max_shift, max_turn }
import ./forecast { ForecastNote }
import ./steady_text { SteadyText }
import ./undo { UndoButton }
import ./yard { Flag }

const slider_keys = [
  "ArrowLeft", "ArrowRight", "ArrowUp", "ArrowDown", "PageUp", "PageDown", "Home", "End",
]

// One step of a slider. It carries on if the same drag or key press has already made one.
data Slide { amount: F64, carries_on: Bool }

pub view LoadPanel() {
  live now = game.placement
  live is_all_clear = game.is_certain and game.drawing is not none
  live is_warned_off = game.expected_crash is not none or game.forecast?.outlook == :doomed

  <h2>"Set it on the trailer"</h2>
  <p>
    "Drag the load, and turn it by the yellow knob. The white space is all the room that {game.job.street} leaves, bends included."
  </p>
  <Key/>
  <Slider
    name="Turn"
    limit={max_turn}
    step={1.0}
    amount={@now.degrees}
    reading="{@now.degrees.to_int_clamped()}°"
    on.slide={game.set_placement(
      Placement { ..game.placement, degrees: value.amount },
      value.carries_on,
    )}
  />
  <Slider
    name="Forward"
    limit={max_shift}
    step={0.1}
    amount={@now.forward}
    reading={@now.forward.to_fixed(1)}
    on.slide={game.set_placement(
      Placement { ..game.placement, forward: value.amount },
      value.carries_on,
    )}
  />
  <Slider
    name="Sideways"
    limit={max_shift}
    step={0.1}
    amount={@now.right}
    reading={@now.right.to_fixed(1)}
    on.slide={game.set_placement(
      Placement { ..game.placement, right: value.amount },
      value.carries_on,
    )}
  />
  <div class="controls">
    <button on.click={game.center_load()}>"Center the load"</button>
    <UndoButton/>
  </div>
  if game.forecast is some(told) { <ForecastNote now={told}/> }
  <p
    class="advice"
    class.good={@is_all_clear}
    class.bad={not game.is_certain and game.drawing is not none}
    role="status"
  >
    <SteadyText words={advice()} longest={longest_advice}/>
  </p>
  <button
    class="drive"
    class.primary={@is_all_clear}
    disabled={game.drawing is none}
    on.click={drive.set_off()}
  >
    if @is_warned_off { "Drive off anyway" } else { "Drive off" }
  </button>
}

view Key() {
  <ul class="key" aria-label="On the trailer">
    <li><span class="swatch dashed"></span>"Worst case"</li>
    <li><span class="swatch solid"></span>"Drawing"</li>
    <li><svg viewBox="-0.3 -1.15 1.1 1.45" aria-hidden="true"><Flag at={origin}/></svg>"Flag"</li>
  </ul>
}

view Slider(name: Str, limit: F64, step: F64, amount: F64, reading: Str, on.slide: Slide) {
  // The browser ends a drag with a change event, but sends none if it's back where it began, and
  // sends one for each repeat of a key that's held. So each press has its say too.
  var carries_on = false

  fn slide(to: F64) {
    on.slide(Slide { amount: to, carries_on: @carries_on })
    @carries_on = true
  }

  <div class="slider">
    <span>{name}</span>
    <input
      type="range"
      aria-label={name}
      min={-limit}
      max={limit}
      step={step}
      value={amount}
      on.pointerdown={@carries_on = false}
      on.keydown={if slider_keys.has(event.key) { @carries_on = event.repeat }}
      on.input={slide(value)}
      on.change={@carries_on = false}
    />
    <span class="reading">{reading}</span>
  </div>
}

const longest_advice = "{snag_warning(:lamp)} {peg_warning(134)}"

fn snag_warning(kind: Kind) -> Text {
  "Your drawing would hit {kind.noun}. It’s ringed on the map."
}

fn peg_warning(count: Int) -> Text {
  pegs = count.with_noun("peg", "pegs")
  "Your string leaves out {pegs}, so the house could stick out of the drawing."
}

fn advice() -> Text {
  if game.drawing is none {
    return "You can’t drive off without a drawing. Pin one out on Draw."
  }

  fit: Text = match game.expected_crash {
    some(:hit(snag)) => snag_warning(snag.obstacle.kind)
    some(:left_behind) => "Your drawing is wholly outside the white space."
    none => "Your drawing clears the whole street."
  }

  if game.is_certain or game.left_out.is_empty() { return fit }
  "{fit} {peg_warning(game.left_out.size)}"
}
