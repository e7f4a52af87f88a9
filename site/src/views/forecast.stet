// The forecast and its marks, which are the same on Measure and on Load.
import icons { Icon }
import ../game
import ../geometry/point { Point, point_of }
import ../rules/evidence { worst_case_of }
import ../street/forecast { Forecast, Outlook }
import ./steady_text { SteadyText }
import ./svg

// The teeth stand off their side, clear of its pegs and of any chalk line along it.
const tooth_gap = 0.32
const tooth_size = 0.42

pub view ForecastNote(now: Forecast) {
  <div class="forecast {now.outlook.name}-outlook" role="status">
    <strong>
      match now.outlook {
        :certain => <Icon name={icons.circle_check}/>
        :risky => <Icon name={icons.triangle_alert}/>
        :doomed => <Icon name={icons.octagon_x}/>
      }
      <SteadyText words={title(now.outlook)} longest={title(:doomed)}/>
    </strong>
    <p><SteadyText words={advice(now)} longest={longest_advice}/></p>
  </div>
}

fn title(outlook: Outlook) -> Text { "Forecast: {outlook.label}" }

const push_or_move = "Push where the wrapper sticks out, or turn, shift or center the load."

// Every side of the untouched wrapper can be marked, and no count of sides has more digits.
const untouched_sides = worst_case_of([]).corners.size
const longest_advice = "{sides_hit(untouched_sides)}. {push_or_move}"

fn sides_hit(count: Int) -> Text {
  "{count.with_noun("marked side", "marked sides")} would hit something"
}

fn advice(now: Forecast) -> Text {
  hits = sides_hit(now.marked.size)
  match now.outlook {
    :certain =>
      "No side would hit anything. Leave the load as it is, and drive off with any drawing."
    :risky if game.survey.touches_left() == 0 =>
      "{hits}. Turn, shift or center the load, or take the chance."
    :risky => "{hits}. {push_or_move}"
    :doomed if now.is_left_behind =>
      "The house is wholly outside the white space, so it would be left behind. Center the load."
    :doomed if game.has_seen_house => "{hits}. Turn, shift or center the load."
    :doomed => "{hits}, and no push can help. Turn, shift or center the load."
  }
}

// A row of teeth along each marked side, in the yard's own units.
pub view Marks(now: Forecast) {
  <g class="marks">
    for (from, to) in now.marked key (from.x, from.y, to.x, to.y) {
      <polygon class="teeth" points={svg.points(teeth_along(point_of(from), point_of(to)))}/>
    }
  </g>
}

fn teeth_along(from: Point, to: Point) -> List<Point> {
  length = from.distance_to(to)
  outward = to.minus(from).times(1.0 / length).turned(-90.0)
  halves = 2 * (length / tooth_size).round().to_int_clamped()
  List.filled_by(halves + 1, i => {
    height = if i % 2 == 0 { tooth_gap } else { tooth_gap + tooth_size }
    from.toward(to, F64(i) / F64(halves)).plus(outward.times(height))
  })
}
