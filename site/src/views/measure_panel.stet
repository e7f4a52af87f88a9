// The first stage's words and buttons.
import icons { Icon }
import ../barrier
import ../game
import ../rules/compass { odd_angle_cost }
import ./forecast { ForecastNote }

pub view MeasurePanel() {
  // Finding the whole house is no all-clear while the load wouldn't get through.
  live is_good_news = game.survey.is_complete() and (game.forecast is none or game.is_certain)

  <h2>"Feel for the house"</h2>
  if game.forecast is some(now) {
    <ForecastNote now={now}/>
    <small class="muted">
      "The white outline is the room that the street leaves for your load."
    </small>
  } else {
    <p>"There’s a house under that wrapper, and a narrow street ahead. You need its shape."</p>
    <button on.click={game.go_to(:load)}>"Try the wrapper on the trailer"</button>
  }
  <p>"Click or tap on any side, and the barrier slides in until it meets something solid."</p>
  <Tally/>
  <p class="advice" class.good={@is_good_news} role="status">{advice()}</p>
  <div class="controls">
    <button
      class="icon"
      aria-label="Aim counterclockwise"
      on.click={barrier.turn_counterclockwise()}
    >
      <Icon name={icons.rotate_ccw}/>
    </button>
    <button disabled={barrier.refusal is not none} on.click={barrier.push()}>
      "Push from {barrier.bearing}°"
    </button>
    <button class="icon" aria-label="Aim clockwise" on.click={barrier.turn_clockwise()}>
      <Icon name={icons.rotate_cw}/>
    </button>
  </div>
  <label>
    <input
      type="checkbox"
      role="switch"
      checked={barrier.is_any_angle}
      on.change={barrier.allow_any_angle(checked)}
    />
    "Aim between the notches"
  </label>
  <small class="muted">
    "An odd angle always singles out a corner, new or not, but costs {odd_angle_cost} touches."
  </small>
  <button
    class.primary={game.survey.is_complete() or game.survey.touches_left() == 0}
    on.click={game.go_to(:draw)}
  >
    "Draw the footprint"
  </button>
}

view Tally() {
  <dl class="figures">
    <div><dt>"Touches"</dt><dd>"{game.survey.spent} of {game.survey.allowance}"</dd></div>
    <div><dt>"Par"</dt><dd>"{game.job.par}"</dd></div>
    <div><dt>"Corners proved"</dt><dd>"{game.proved.size}"</dd></div>
  </dl>
  <div class="pips" aria-hidden="true">
    for pip in 0..game.survey.allowance {
      <span class.spent={pip < game.survey.spent} class.spare={pip >= game.job.par}></span>
    }
  </div>
}

fn advice() -> Text {
  if game.survey.is_complete() {
    return "That’s the whole house. No other corner could be hiding."
  }

  if game.survey.touches_left() == 0 { return "You’re out of touches. Draw your best guess." }
  if barrier.refusal == :too_few_left {
    return "There aren’t enough touches left for an odd angle."
  }

  if game.survey.touches.is_empty() {
    return "The house has no dents, and each of its corners stands on a peg."
  }

  if game.proved.is_empty() {
    return "Every line has a corner on one of its ringed pegs. Trim a line down to one peg to prove it."
  }

  if game.proved.size == 1 {
    return "The flag is a proved corner. Push from another side to find the next."
  }

  "Each flag is a proved corner. To check for another between two flags, push square to the gap."
}
