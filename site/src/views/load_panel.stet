// The third stage's words and sliders.
import ../drive
import ../game
import ../geometry/point { origin }
import ../street/obstacle { Kind }
import ./forecast { ForecastNote }
import ./slider { Axis, Slider }
import ./steady_text { SteadyText }
import ./undo { UndoButton }
import ./yard { Flag }

pub view LoadPanel() {
  live is_all_clear = game.is_certain and game.drawing is not none
  live is_warned_off = game.expected_crash is not none or game.forecast?.outlook == :doomed

  <h2>"Set it on the trailer"</h2>
  <p>
    "Drag the load, and turn it by the yellow knob. The white space is all the room that {game.job.street} leaves, bends included."
  </p>
  <Key/>
  for axis in Axis.all { <Slider axis={axis}/> }
  <div class="controls">
    <button on.click={game.center_load()}>"Center the load"</button>
    <UndoButton/>
  </div>
  if game.forecast is some(told) { <ForecastNote now={told}/> }
  <p
    class="advice"
    class.good={@is_all_clear}
    class.bad={not game.is_certain and game.drawing is not none}
    role="status"
  >
    <SteadyText words={advice()} longest={longest_advice}/>
  </p>
  <button
    class="drive"
    class.primary={@is_all_clear}
    disabled={game.drawing is none}
    on.click={drive.set_off()}
  >
    if @is_warned_off { "Drive off anyway" } else { "Drive off" }
  </button>
}

view Key() {
  <ul class="key" aria-label="On the trailer">
    <li><span class="swatch dashed"></span>"Worst case"</li>
    <li><span class="swatch solid"></span>"Drawing"</li>
    <li><svg viewBox="-0.3 -1.15 1.1 1.45" aria-hidden="true"><Flag at={origin}/></svg>"Flag"</li>
  </ul>
}

// "A lamppost" takes more room than any other obstacle's name.
const widest_kind = Kind.lamp
const longest_advice = "{snag_warning(widest_kind)} {sticking_out_warning(game.most_left_out)}"

fn snag_warning(kind: Kind) -> Text {
  "Your drawing would hit {kind.noun}. It’s ringed on the map."
}

fn sticking_out_warning(count: Int) -> Text {
  pegs = count.with_noun("peg", "pegs")
  "Your string leaves out {pegs}, so the house could stick out of the drawing."
}

fn advice() -> Text {
  if game.drawing is none {
    return "You can’t drive off without a drawing. Pin one out on Draw."
  }

  fit: Text = match game.expected_crash {
    some(:hit(snag)) => snag_warning(snag.obstacle.kind)
    some(:left_behind) => "Your drawing is wholly outside the white space."
    none => "Your drawing clears the whole street."
  }

  if game.is_certain or game.left_out.is_empty() { return fit }
  "{fit} {sticking_out_warning(game.left_out.size)}"
}
