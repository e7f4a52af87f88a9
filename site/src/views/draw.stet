// The second stage, where the player pins out a footprint.
import ../game
import ../rules/grid { Peg }
import ./steady_text { SteadyText }
import ./svg
import ./undo { UndoButton }
import ./yard { Flags, Yard }

// The picture stops just outside the lawn, so that the pegs are as large as they can be.
const picture_width = 15.2

pub view DrawScene() {
  // Tab stops at just this peg, and the arrow keys move on from it.
  var current = game.possible[0]

  fn step(east: Int, south: Int) {
    from = @current
    ahead = game.possible.filter(peg => (peg.x - from.x) * east + (peg.y - from.y) * south > 0)
    next = ahead.min_by(peg => (peg.x - from.x).abs() + (peg.y - from.y).abs()) else return
    Window.focus("peg_{next.x}_{next.y}")
  }

  <svg
    class="yard"
    viewBox={svg.view_box(picture_width, picture_width)}
    role="group"
    aria-label="Pegs"
    on.keydown.left.prevent={step(-1, 0)}
    on.keydown.right.prevent={step(1, 0)}
    on.keydown.up.prevent={step(0, -1)}
    on.keydown.down.prevent={step(0, 1)}
  >
    <Yard/>
    if game.drawing is some(drawing) {
      <polygon class="string" points={svg.footprint_points(drawing)}/>
    }
    <Flags corners={game.proved}/>
    for peg in game.possible key (peg.x, peg.y) {
      <g
        class="spot"
        id="peg_{peg.x}_{peg.y}"
        transform="translate({peg.x} {peg.y})"
        role="checkbox"
        aria-label={name_of(peg)}
        aria-checked={game.pins.has(peg)}
        tabindex={if peg == @current { 0 } else { -1 }}
        on.focus={@current = peg}
        on.click={game.toggle_pin(peg)}
        on.keydown.enter={if not event.repeat { game.toggle_pin(peg) }}
        on.keydown.space.prevent={if not event.repeat { game.toggle_pin(peg) }}
      >
        <circle class="target" r="0.5"/>
        if game.left_out.has(peg) { <circle class="left-out" r="0.32"/> }
        if game.pins.has(peg) { <circle class="pin" r="0.25"/> }
      </g>
    }
  </svg>
}

fn name_of(peg: Peg) -> Text {
  kind = if game.proved.has(peg) { "Proved corner" } else { "Peg" }
  "{kind} {peg.x}, {peg.y}"
}

pub view DrawPanel() {
  <h2>"Draw the footprint"</h2>
  <p>
    "Click a peg to put in a pin, and again to pull it out. A string is drawn tight round your pins, so the footprint never has a dent."
  </p>
  <dl class="figures">
    <div><dt>"Corners drawn"</dt><dd>"{game.drawing?.corners.size else 0}"</dd></div>
    <div><dt>"Corners proved"</dt><dd>"{game.proved.size}"</dd></div>
    <div><dt>"Touches left"</dt><dd>"{game.survey.touches_left()}"</dd></div>
  </dl>
  <p
    class="advice"
    class.good={game.drawing is not none and game.left_out.is_empty()}
    class.bad={not game.left_out.is_empty()}
    role="status"
  >
    <SteadyText words={advice()} longest={circled_pegs_warning(game.most_left_out)}/>
  </p>
  <div class="controls">
    <button
      disabled={game.proved.all(corner => game.pins.has(corner))}
      on.click={game.pin_proved_corners()}
    >
      "Pin the flags"
    </button>
    <button disabled={game.worst_case.has_same_corners(game.pins)} on.click={game.pin_worst_case()}>
      "Pin round the wrapper"
    </button>
    <button disabled={game.pins.is_empty()} on.click={game.clear_pins()}>"Pull all pins"</button>
    <UndoButton/>
  </div>
  <button class="primary" on.click={game.go_to(:load)}>"Load the trailer"</button>
}

fn advice() -> Text {
  if game.drawing is none { return "Pin at least three pegs that aren’t in one line." }
  if game.left_out.is_empty() {
    return "The whole house is certain to be inside your string."
  }

  circled_pegs_warning(game.left_out.size)
}

fn circled_pegs_warning(count: Int) -> Text {
  "Your string leaves out {count.with_noun("circled peg", "circled pegs")} that the house could cover."
}
