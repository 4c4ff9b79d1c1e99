// Turns what a mouse, a pen or a finger does into moves of the builder's hand, or of the brush.
import browser
import page
import ./art/geometry { Point, full_width, margin, square_of, squares_crossed }
import ./game
import ./painting
import ./rules/square { Square }
import ./rules/wall { Section }

// A press that wanders no farther than this, in pixels, is a click.
const click_slack = 6.0

// A tap that's this near to the last, and this soon after it, makes a double tap.
const double_tap_slack = 40.0
pub const double_tap_time = 500ms

pub data Drag {
  press: PointerEvent,
  latest: PointerEvent,
  has_moved: Bool = false,
  has_been_on_hill: Bool = false,
}

// Only the first pointer that's pressed is followed, so a second finger changes nothing.
pub var drag: Drag? = none

// The map's margin counts as the nearest square, which makes the edge easy to hit.
fn square_under(event: PointerEvent) -> Square? {
  frame = try page.rect("#hill")
  (x, y) = (event.client_x - frame.x, event.client_y - frame.y)
  if not (0.0 <= x < frame.width and 0.0 <= y < frame.height) { return none }
  hill = game.builder.fold.hill
  square = square_of(point_under(event, frame))
  Square { x: square.x.clamp(0, hill.width - 1), y: square.y.clamp(0, hill.height - 1) }
}

fn point_under(event: PointerEvent, frame: page.Rect) -> Point {
  scale = F64(full_width(game.builder.fold.hill)) / frame.width
  Point {
    x: (event.client_x - frame.x) * scale - F64(margin),
    y: (event.client_y - frame.y) * scale - F64(margin),
  }
}

// On a Mac, a click with Ctrl is a right click.
fn can_begin(event: PointerEvent) -> Bool {
  event.button == 0 and not event.ctrl and (@drag is none or is_dragging(event))
}

fn is_dragging(event: PointerEvent) -> Bool { @drag?.press.id == event.id }

pub type Target = hill | cart(Section)

// The latest click, unless it was on the hill or the cart. It may have uncovered them.
var click_elsewhere: PointerEvent? = none
pub live was_last_click_a_tap = @click_elsewhere?.touch == true
var uncounted_press: (PointerEvent, Target)? = none

// Stet keeps the rest of a double click from a control that it has uncovered, but not until the
// mouse's events, which come after this one. Only they count clicks, so a mouse's press waits for
// them. A finger's come when it's lifted, which is too late, so it goes by the time.
pub fn press_on(event: PointerEvent, target: Target) {
  if @click_elsewhere is some(click) and distance(click, event) <= double_tap_slack {
    if not event.touch and not event.pen {
      @uncounted_press = (event, target)
      return
    }

    if event.time_stamp - click.time_stamp <= F64(double_tap_time.ms()) { return }
  }

  begin(event, target)
}

var first_pressed: Element? = none

// Nor does the rest of a double click select the words that its first click has uncovered.
pub fn count_press(mouse_down: PointerEvent) {
  if mouse_down.click_count <= 1 {
    @first_pressed = browser.event_of(mouse_down.handle)?.target_element
    if @uncounted_press.take() is some((event, target)) { begin(event, target) }
  } else if @first_pressed?.is_connected == false {
    mouse_down.prevent_default()
  }
}

fn distance(from: PointerEvent, to: PointerEvent) -> F64 {
  (to.client_x - from.client_x).hypot(to.client_y - from.client_y)
}

fn begin(event: PointerEvent, target: Target) {
  if not can_begin(event) { return }
  match target {
    :hill => press_hill(event)
    :cart(section) => press_cart(event, section)
  }
}

fn press_cart(event: PointerEvent, section: Section) {
  @drag = Drag { press: event, latest: event }
  painting.put_down()
  game.build(it => it.choose(section))
}

fn press_hill(event: PointerEvent) {
  square = square_under(event) else return
  @drag = Drag { press: event, latest: event, has_been_on_hill: true }
  if painting.brush is not none { return move_brush(event) }
  game.build(it => it.press(square))
}

// A quick drag skips squares between one event and the next, so the two are joined by a line.
fn move_brush(event: PointerEvent) {
  if @drag is not none and not is_dragging(event) { return }
  frame = page.rect("#hill") else return
  to = point_under(event, frame)
  painting.aim_at(square_of(to))
  so_far = @drag else return
  painting.extend_stroke(
    squares_crossed(game.builder.fold.hill, point_under(so_far.latest, frame), to)
  )
  @drag = Drag { ..so_far, latest: event }
}

pub fn move(event: PointerEvent) {
  if painting.brush is not none { return move_brush(event) }
  square = square_under(event)
  if @drag is none {
    if game.builder.is_carrying() and square is some(to) { game.build(it => it.move_to(to)) }
  } else if is_dragging(event) {
    drag_to(event, square)
  }
}

fn drag_to(event: PointerEvent, square: Square?) {
  Drag { press, has_moved, has_been_on_hill, .. } = @drag else return
  if not has_moved and distance(press, event) <= click_slack { return }
  @drag = Drag {
    press,
    latest: event,
    has_moved: true,
    has_been_on_hill: has_been_on_hill or square is not none,
  }

  match square {
    some(to) => game.build(it => it.move_to(to))
    none => if has_been_on_hill { game.build(it => it.lift_off()) }
  }
}

// A section that's dragged off the hill goes back in the cart. One that never got there stays
// chosen. A click counts where it began, even if it slips over the rim.
pub fn release(event: PointerEvent) {
  @uncounted_press = none
  @click_elsewhere = if is_dragging(event) { none } else { event }
  if not is_dragging(event) { return }
  Drag { has_moved, has_been_on_hill, .. } = @drag.take() else return
  painting.end_stroke()
  if painting.brush is not none { return }
  ends_on_hill = if has_moved { square_under(event) is not none } else { has_been_on_hill }
  if ends_on_hill {
    game.build(it => it.set_down())
  } else if has_been_on_hill {
    game.build(it => it.put_back())
  }
}

pub fn cancel(event: PointerEvent) {
  if not is_dragging(event) { return }
  @drag = none
  painting.cancel_stroke()
  game.build(it => it.let_go())
}

pub fn leave_hill() {
  painting.aim_at(none)
  if @drag is none and game.builder.hand?.stage == some(:hovering) {
    game.build(it => it.lift_off())
  }
}

// A long press asks for the menu too, but a finger that's resting on a wall doesn't mean to turn
// it.
pub fn right_click(event: PointerEvent) {
  if event.touch or @drag?.press.touch == true or painting.brush is not none { return }
  if @drag is none {
    square = square_under(event) else return
    game.build(it => it.press(square))
  }

  game.build(it => it.turn())
}
