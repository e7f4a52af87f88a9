// Plays the trip out on the screen.
import ./game
import ./motion { seconds_to_next_frame }

const unwrapping_time = 1.6s
const top_speed = 52.0

// The driver gets this far before noticing that the trailer is empty.
const empty_steps = 35

live last_step = F64(match game.trip?.crash {
  some(:hit(snag)) => snag.step
  some(:left_behind) => empty_steps
  none => game.street.route.size - 1
})

// How many steps of the route the trailer has come. A trip from an earlier visit is already over.
pub var step = if game.trip is none { 0.0 } else { @last_step }
pub live is_over = @step >= @last_step

pub fn set_off() {
  @step = 0.0
  game.set_off()
}

pub fn skip_to_end() { @step = @last_step }

task roll {
  run while game.trip is not none and not @is_over

  await sleep(unwrapping_time)
  var last_frame = await Window.next_frame()
  loop {
    seconds = await seconds_to_next_frame(edit last_frame)
    @step = min(@step + speed() * seconds, @last_step)
  }
}

// In steps a second. The driver eases off at both ends of the street, but never sees a crash
// coming.
fn speed() -> F64 {
  from_an_end = min(@step, F64(game.street.route.size) - @step)
  min(top_speed, 10.0 + 2.0 * from_an_end)
}
