// The job in hand, and how far the player has got with it.
import ./rules/compass { Bearing }
import ./rules/footprint { Footprint }
import ./rules/grid { Peg }
import ./rules/jobs { job_numbered }
import ./rules/survey { Survey }

pub table Stage | label: Str {
  measure       | "Measure"
  draw          | "Draw"
}

pub var job = job_numbered(1)
pub var stage = Stage.measure

pub var survey = Survey(@job.house, @job.allowance())
pub live possible = @survey.possible()
pub live proved = @survey.proved()

pub var pins: List<Peg> = []
pub live drawing = Footprint.around(@pins)

pub fn go_to(next: Stage) { @stage = next }

pub fn touch_from(bearing: Bearing) -> Bool {
  if not @survey.touch_from(bearing) { return false }

  // The barrier knocks out any pin that it sweeps over.
  @pins = @pins.filter(pin => @possible.has(pin))
  true
}

pub fn toggle_pin(peg: Peg) {
  if @pins.has(peg) { @pins.retain(pin => pin != peg) } else { @pins.push(peg) }
}

pub fn pin_proved_corners() {
  @pins = @pins + @proved.filter(corner => not @pins.has(corner))
}

pub fn clear_pins() { @pins.clear() }
