// Where the barrier is aimed, and its slide toward the house.
import ./game
import ./geometry/rings { start_radius }
import ./geometry/wrapper { Cut, cut_of }
import ./motion { seconds_to_next_frame }
import ./rules/compass { Bearing }

const slide_seconds = 0.4
const first_bearing = 45

pub var bearing: Bearing = first_bearing
pub var is_any_angle = false

// How much of its way the latest touch's barrier has come. A touch is recorded as soon as it's
// made, so this changes only the picture.
var slid = 1.0

pub live refusal = game.survey.refusal(@bearing)

// The barriers' lines as they're drawn, with the latest one perhaps still on its way.
pub live cuts = with_last_sliding(game.survey.touches.map(cut_of), @slid)

fn with_last_sliding(take lines: List<Cut>, share: F64) -> List<Cut> {
  if share < 1.0 and lines.pop() is some(last) {
    lines.push(Cut {
      ..last,
      distance: start_radius + (last.distance - start_radius) * share * share,
    })
  }

  lines
}

pub fn aim_toward(degrees: F64) {
  @bearing = if @is_any_angle {
    compass.nearest_bearing(degrees)
  } else {
    compass.nearest_notch(degrees)
  }
}

pub fn turn_clockwise() {
  if @is_any_angle {
    aim_toward(F64(@bearing + 1))
  } else {
    @bearing = compass.notch_after(@bearing)
  }
}

pub fn turn_counterclockwise() {
  if @is_any_angle {
    aim_toward(F64(@bearing - 1))
  } else {
    @bearing = compass.notch_before(@bearing)
  }
}

pub fn allow_any_angle(is_allowed: Bool) {
  @is_any_angle = is_allowed
  aim_toward(F64(@bearing))
}

pub fn forget_aim() {
  @bearing = first_bearing
  @is_any_angle = false
}

pub fn push() {
  if game.touch_from(@bearing) { slide() }
}

pub action slide() {
  restart if running

  @slid = 0.0
  var last_frame = await Window.next_frame()
  while @slid < 1.0 {
    seconds = await seconds_to_next_frame(edit last_frame)
    @slid = min(@slid + seconds / slide_seconds, 1.0)
  }

  // It rests against the house for a moment, before it's taken back to the track.
  await sleep(450ms)
}
