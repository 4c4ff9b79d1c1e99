// Keeps the rest of a double click or a double tap from whatever its first click has uncovered.
//
// Stet does that for a control that waits for a click. But the hill, the cart and a slider act as
// soon as a pointer is down, and that event doesn't say how many clicks there have been.
import browser
import ./gestures { distance }

// A tap that's this near to the last, in pixels, and this soon after it, makes a double tap.
const double_tap_slack = 40.0
const double_tap_time = 500ms

// The latest click, unless it was on the hill or the cart. It may have uncovered them.
var click_elsewhere: PointerEvent? = none

// A mouse's press near that click, which is waiting for its count.
var held_press: PointerEvent? = none

// The page calls this whenever a pointer is lifted.
pub fn note_click(event: PointerEvent, is_on_hill_or_cart: Bool) {
  @held_press = none
  @click_elsewhere = if is_on_hill_or_cart { none } else { event }
}

// Whether a pointer that has come down on the hill or the cart may act at once. Near the last
// click, a mouse's press is held for `admit_held`. A finger's count comes only when it's lifted,
// which is too late, so it goes by the time.
pub fn admit(press: PointerEvent) -> Bool {
  click = @click_elsewhere else return true
  if distance(click, press) > double_tap_slack { return true }
  if press.touch or press.pen {
    return press.time_stamp - click.time_stamp > F64(double_tap_time.ms())
  }

  @held_press = press
  false
}

// The mouse's own event comes next, and has the count. This returns the press that was held, if it
// was a click of its own.
pub fn admit_held(mouse_down: PointerEvent) -> PointerEvent? {
  if mouse_down.click_count <= 1 { @held_press.take() } else { none }
}

// A slider moves by itself, so its press can't be held. If a tap has uncovered one, this puts it
// out of reach until a double tap would be over.
pub helper slider_guard() {
  pub var is_out_of_reach = @click_elsewhere?.touch == true

  task come_within_reach {
    await sleep(double_tap_time)
    @is_out_of_reach = false
  }
}

var first_pressed: Element? = none

// Nor does the rest of a double click select the words that its first click has uncovered.
pub fn guard_words(mouse_down: PointerEvent) {
  if mouse_down.click_count <= 1 {
    @first_pressed = browser.event_of(mouse_down.handle)?.target_element
  } else if @first_pressed?.is_connected == false {
    mouse_down.prevent_default()
  }
}
