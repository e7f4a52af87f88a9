// The job in hand, and how far the player has got with it.
import storage
import ./geometry/point { Point }
import ./history { Drag, History }
import ./rules/compass { Bearing }
import ./rules/footprint { Footprint }
import ./rules/grid { Peg, all_pegs }
import ./rules/jobs { JobNumber, job_numbered }
import ./rules/progress { Progress }
import ./street/forecast { Forecast }
import ./street/placement { Placement, load_of }
import ./street/planner { street_for }
import ./street/street { Crash }
import ./street/trip { Trip }
import ./work { SavedWork, Stage, Work }

live saved = storage.slot("progress", Progress {})
pub live progress = @saved.value

// This has a slot of its own, so that damage to it costs no stars. It's only read as the page
// opens or is returned to, so each tab keeps to its own job.
live saved_work = storage.slot<SavedWork?>("job", none)

var work = resume(@progress, @saved_work.value)
pub live job = @work.assignment.job
pub live stage = @work.stage
pub live has_seen_house = @work.has_seen_house

var history = History()
pub live can_undo = @history.can_undo(@work)

pub live survey = @work.assignment.survey
pub live possible = @survey.possible()
pub live proved = @survey.proved()
pub live worst_case = @work.worst_case()

pub live pins = @work.pins
pub live drawing = Footprint.around(@pins)

// The smallest drawing covers just the three pegs at its corners.
pub const most_left_out = all_pegs().size - 3

// Once a crash has shown the house, the drawing is its true footprint, and leaves none of it out.
pub live left_out: List<Peg> = if not @has_seen_house and @drawing is some(drawing) {
  @survey.pegs_outside(drawing)
} else {
  []
}

pub live placement = @work.crane.placement
pub live pose = @work.crane.pose()
pub live street = street_for(@job)
pub live white_space_outline = @street.white_space.outline()

pub live drawn_load: List<Point> = if @drawing is some(drawing) and @pose is some(pose) {
  load_of(drawing, pose)
} else {
  []
}

// What would become of the drawing, if it were the house.
pub live expected_crash: Crash? = if @drawn_load.is_empty() {
  none
} else {
  @street.crash_of(@drawn_load)
}

pub live forecast = find_forecast()
pub live is_certain = @forecast?.outlook == :certain

pub live trip = find_trip()
live is_delivered = @trip is some(trip) and trip.crash is none

pub live has_work_to_lose =
  not @is_delivered and not (@survey.touches.is_empty() and @pins.is_empty())

// Laying out the street takes a moment, so it's left until it's needed.
fn find_forecast() -> Forecast? {
  if @pose is none { none } else { @work.forecast(@street) }
}

fn find_trip() -> Trip? {
  if @stage == :move { @work.trip(@street) } else { none }
}

fn resume(progress: Progress, kept: SavedWork?) -> Work {
  current = job_numbered(progress.current)
  if kept is some(found) and Work.restored(current, found) is some(restored) { return restored }
  Work(current)
}

// A page that's asleep in the browser's history hears of no saves, so they're read again.
pub fn reopen() {
  @saved.read_again()
  @saved_work.read_again()
  @work = resume(@progress, @saved_work.value)
  @history = History()
}

// Every change to the job in hand is made through this, which saves the whole of it at once.
fn play(change: fn(edit Work)) {
  change(edit @work)
  number = @job.number
  @saved.change(it => it.current = number)
  @saved_work.set(@work.saved())
}

fn play_undoably(change: fn(edit Work), drag: Drag = :not_begun) {
  @history.remember(@work, drag: drag)
  play(change)
}

pub fn undo() { play(it => @history.undo(edit it)) }

pub fn can_go_to(next: Stage) -> Bool { @work.can_go_to(next) }

pub fn go_to(next: Stage) { play(it => it.go_to(next)) }

pub fn touch_from(bearing: Bearing) -> Bool {
  var is_made = false
  play(it => is_made = it.touch_from(bearing))
  is_made
}

pub fn toggle_pin(peg: Peg) { play_undoably(it => it.toggle_pin(peg)) }

pub fn pin_proved_corners() { play_undoably(it => it.pin_proved_corners()) }

pub fn pin_worst_case() { play_undoably(it => it.pin_worst_case()) }

pub fn clear_pins() { play_undoably(it => it.clear_pins()) }

pub fn set_placement(wanted: Placement, drag: Drag) {
  play_undoably(it => it.set_placement(wanted), drag: drag)
}

pub fn center_load() { play_undoably(it => it.center_load()) }

// A trip counts from when it sets off, whether or not anyone watches it arrive.
pub fn set_off() {
  play(it => it.set_off())
  record_trip()
}

fn record_trip() {
  number = @job.number
  stars = @trip?.stars.size else return
  if stars > @progress.best(number) { @saved.change(it => it.record(number, stars)) }
}

// A trip that set off before there were forecasts may now show a star that wasn't saved.
task record_reopened_trip { record_trip() }

pub fn back_up() {
  driven = @street
  play(it => it.back_up(driven))
}

pub fn start(number: JobNumber) {
  @history = History()
  play(it => it = Work(job_numbered(number)))
}
