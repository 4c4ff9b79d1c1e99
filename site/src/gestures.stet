// Turns what a mouse, a pen or a finger does into moves of the builder's hand.
import page
import ./art/geometry { cell, full_width, margin }
import ./game
import ./rules/square { Square }
import ./rules/wall { Section }

// A press that wanders no farther than this, in pixels, is a click.
const click_slack = 6.0

pub data Drag {
  press: PointerEvent,
  latest: PointerEvent,
  has_moved: Bool = false,
  has_been_on_hill: Bool = false,
}

// Only the first pointer that's pressed is followed, so a second finger changes nothing.
pub var drag: Drag? = none

// The map's margin counts as the nearest square, which makes the edge easy to hit.
fn square_under(event: PointerEvent) -> Square? {
  frame = try page.rect("#hill")
  (x, y) = (event.client_x - frame.x, event.client_y - frame.y)
  if not (0.0 <= x < frame.width and 0.0 <= y < frame.height) { return none }
  hill = game.builder.fold.hill
  scale = F64(full_width(hill)) / frame.width
  Square { x: line_at(x * scale, hill.width), y: line_at(y * scale, hill.height) }
}

fn line_at(units: F64, count: Int) -> Int {
  ((units - F64(margin)) / F64(cell)).floor().to_int_clamped(0, count - 1)
}

// On a Mac, a click with Ctrl is a right click.
fn can_begin(event: PointerEvent) -> Bool {
  event.button == 0 and not event.ctrl and (@drag is none or is_dragging(event))
}

fn is_dragging(event: PointerEvent) -> Bool { @drag?.press.id == event.id }

pub fn press_cart(event: PointerEvent, section: Section) {
  if not can_begin(event) { return }
  @drag = Drag { press: event, latest: event }
  game.build(it => it.choose(section))
}

pub fn press_hill(event: PointerEvent) {
  if not can_begin(event) { return }
  square = square_under(event) else return
  @drag = Drag { press: event, latest: event, has_been_on_hill: true }
  game.build(it => it.press(square))
}

pub fn move(event: PointerEvent) {
  square = square_under(event)
  if @drag is none {
    if game.builder.is_carrying() and square is some(to) { game.build(it => it.move_to(to)) }
  } else if is_dragging(event) {
    drag_to(event, square)
  }
}

fn drag_to(event: PointerEvent, square: Square?) {
  Drag { press, has_moved, has_been_on_hill, .. } = @drag else return
  distance = (event.client_x - press.client_x).hypot(event.client_y - press.client_y)
  if not has_moved and distance <= click_slack { return }
  @drag = Drag {
    press,
    latest: event,
    has_moved: true,
    has_been_on_hill: has_been_on_hill or square is not none,
  }

  match square {
    some(to) => game.build(it => it.move_to(to))
    none => if has_been_on_hill { game.build(it => it.lift_off()) }
  }
}

// A section that's dragged off the hill goes back in the cart. One that never got there stays
// chosen. A click counts where it began, even if it slips over the rim.
pub fn release(event: PointerEvent) {
  if not is_dragging(event) { return }
  Drag { has_moved, has_been_on_hill, .. } = @drag.take() else return
  ends_on_hill = if has_moved { square_under(event) is not none } else { has_been_on_hill }
  if ends_on_hill {
    game.build(it => it.set_down())
  } else if has_been_on_hill {
    game.build(it => it.put_back())
  }
}

pub fn cancel(event: PointerEvent) {
  if not is_dragging(event) { return }
  @drag = none
  game.build(it => it.let_go())
}

pub fn leave_hill() {
  if @drag is none and game.builder.hand?.stage == some(:hovering) {
    game.build(it => it.lift_off())
  }
}

// A long press asks for the menu too, but a finger that's resting on a wall doesn't mean to turn
// it.
pub fn right_click(event: PointerEvent) {
  if event.touch or @drag?.press.touch == true { return }
  if @drag is none {
    square = square_under(event) else return
    game.build(it => it.press(square))
  }

  game.build(it => it.turn())
}
