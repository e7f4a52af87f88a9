// A button that takes a key or a single click, but never the second half of a double press.
import ../double_press

pub view SingleClickButton(children: view(), on.press, ...button) {
  // By the time of the click, this press's own release is the latest.
  var is_second_half = false

  fn hear_click(event: PointerEvent) {
    is_by_key = event.click_count == 0
    if is_by_key or (event.click_count == 1 and not @is_second_half) { on.press() }
  }

  <button
    on.pointerdown={@is_second_half = double_press.is_second_half(event)}
    on.click={hear_click(event)}
    ...
  >
    children()
  </button>
}
