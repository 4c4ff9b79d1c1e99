// Turns what a mouse, a pen or a finger does into moves of the builder's hand, or of the brush.
import browser
import page
import ./art/geometry { Point, full_width, margin, square_of, squares_crossed }
import ./game
import ./painting
import ./rules/square { Square }
import ./rules/wall { Section }

// A press that wanders no farther than this, in pixels, is a click.
const click_slack = 6.0

pub data Drag {
  press: PointerEvent,
  latest: PointerEvent,
  has_moved: Bool = false,
  has_been_on_hill: Bool = false,
}

// Only the first pointer that's pressed is followed, so a second finger changes nothing.
pub var drag: Drag? = none

// The map's margin counts as the nearest square, which makes the edge easy to hit.
fn square_under(event: PointerEvent) -> Square? {
  frame = try page.rect("#hill")
  (x, y) = (event.client_x - frame.x, event.client_y - frame.y)
  if not (0.0 <= x < frame.width and 0.0 <= y < frame.height) { return none }
  hill = game.builder.fold.hill
  square = square_of(point_under(event, frame))
  Square { x: square.x.clamp(0, hill.width - 1), y: square.y.clamp(0, hill.height - 1) }
}

fn point_under(event: PointerEvent, frame: page.Rect) -> Point {
  scale = F64(full_width(game.builder.fold.hill)) / frame.width
  Point {
    x: (event.client_x - frame.x) * scale - F64(margin),
    y: (event.client_y - frame.y) * scale - F64(margin),
  }
}

// On a Mac, a click with Ctrl is a right click.
fn can_begin(event: PointerEvent) -> Bool {
  event.button == 0 and not event.ctrl and (@drag is none or is_dragging(event))
}

pub fn is_dragging(event: PointerEvent) -> Bool { @drag?.press.id == event.id }

pub fn distance(from: PointerEvent, to: PointerEvent) -> F64 {
  (to.client_x - from.client_x).hypot(to.client_y - from.client_y)
}

pub fn press_cart(event: PointerEvent, section: Section) {
  if not can_begin(event) { return }
  @drag = Drag { press: event, latest: event }
  painting.put_down()
  game.build(it => it.choose(section))
}

pub fn press_hill(event: PointerEvent) {
  if not can_begin(event) { return }
  square = square_under(event) else return
  @drag = Drag { press: event, latest: event, has_been_on_hill: true }
  if painting.brush is not none { return move_brush(event) }
  game.build(it => it.press(square))
}

// A quick drag skips squares between one event and the next, so the two are joined by a line.
fn move_brush(event: PointerEvent) {
  if @drag is not none and not is_dragging(event) { return }
  frame = page.rect("#hill") else return
  to = point_under(event, frame)
  painting.aim_at(square_of(to))
  so_far = @drag else return
  painting.extend_stroke(
    squares_crossed(game.builder.fold.hill, point_under(so_far.latest, frame), to)
  )
  @drag = Drag { ..so_far, latest: event }
}

pub fn move(event: PointerEvent) {
  if painting.brush is not none { return move_brush(event) }
  square = square_under(event)
  if @drag is none {
    if game.builder.is_carrying() and square is some(to) { game.build(it => it.move_to(to)) }
  } else if is_dragging(event) {
    drag_to(event, square)
  }
}

fn drag_to(event: PointerEvent, square: Square?) {
  Drag { press, has_moved, has_been_on_hill, .. } = @drag else return
  if not has_moved and distance(press, event) <= click_slack { return }
  @drag = Drag {
    press,
    latest: event,
    has_moved: true,
    has_been_on_hill: has_been_on_hill or square is not none,
  }

  match square {
    some(to) => game.build(it => it.move_to(to))
    none => if has_been_on_hill { game.build(it => it.lift_off()) }
  }
}

// A section that's dragged off the hill goes back in the cart. One that never got there stays
// chosen. A click counts where it began, even if it slips over the rim.
pub fn release(event: PointerEvent) {
  if not is_dragging(event) { return }
  Drag { has_moved, has_been_on_hill, .. } = @drag.take() else return
  painting.end_stroke()
  if painting.brush is not none { return }
  ends_on_hill = if has_moved { square_under(event) is not none } else { has_been_on_hill }
  if ends_on_hill {
    game.build(it => it.set_down())
  } else if has_been_on_hill {
    game.build(it => it.put_back())
  }
}

pub fn cancel(event: PointerEvent) {
  if not is_dragging(event) { return }
  @drag = none
  painting.cancel_stroke()
  game.build(it => it.let_go())
}

pub fn leave_hill() {
  painting.aim_at(none)
  if @drag is none and game.builder.hand?.stage == some(:hovering) {
    game.build(it => it.lift_off())
  }
}

// A long press asks for the menu too, but a finger that's resting on a wall doesn't mean to turn
// it.
pub fn right_click(event: PointerEvent) {
  if event.touch or @drag?.press.touch == true or painting.brush is not none { return }
  if @drag is none {
    square = square_under(event) else return
    game.build(it => it.press(square))
  }

  game.build(it => it.turn())
}
