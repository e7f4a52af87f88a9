// It's drawn afresh with each new screen. If a click or a tap brought that up, it lies unseen over
// the spot and takes any presses that follow straight on. That protects even a slider, which has no
// event that could be refused. double_press.stet lists the places that it doesn't reach.
import browser
import ../double_press { Release, longest_gap, widest_drift_pixels }

// A release that's too old to have brought up a screen.
var stale_release: Release? = none

// The shield has to be in place before a press comes, so it has no event to take the time from. Nor
// would a clock do, since a slow phone can spend the whole gap on drawing the new screen.
task age_release {
  restart on double_press.last_release

  await sleep(longest_gap)
  @stale_release = double_press.last_release
}

pub view Shield() {
  var first_half = if double_press.last_release == @stale_release {
    none
  } else {
    double_press.last_release
  }

  var is_pressed = false

  // A page that's been pinched shifts under the finger as it scrolls, so the spot could be
  // anywhere.
  var covers_all = @first_half?.is_by_finger == true and is_zoomed()

  // It stays while it's pressed, since a tap goes to whatever is there when the finger lifts. Its
  // empty handler for moves makes it follow the pointer, so it always hears the release.
  task lower {
    run while @first_half is not none and not @is_pressed

    await sleep(longest_gap)
    @first_half = none
  }

  if @first_half is some(first) {
    <div
      class="shield"
      style.left="{first.place.x}px"
      style.top="{first.place.y}px"
      style.padding={if @covers_all { "100vmax" } else { "{widest_drift_pixels}px" }}
      on.pointerdown={@is_pressed = true}
      on.pointermove={}
      on.pointerup={@is_pressed = false}
      on.pointercancel={@is_pressed = false}
      on.mousedown.prevent={}
    ></div>
  }
}

fn is_zoomed() -> Bool {
  window.visual_viewport is some(viewport) and viewport.scale > 1.0
}
