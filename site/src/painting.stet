// The brush that changes a draft's ground and ewes, and the stroke that it's making.
import ./game
import ./making
import ./rules/drafting { NoPlaceForEwe, painted, refusal_of_ewe, with_ewe_toggled }
import ./rules/hill { Ground }
import ./rules/square { Square }

pub type Brush = ground(Ground) | ewe

// With no brush in hand, the pointer and the keys move walls.
var chosen: Brush? = none
pub live brush = if game.is_drafting { @chosen } else { none }

var aimed_at: Square? = none

pub live cursor = if @brush is not none
    and @aimed_at is some(square)
    and game.builder.fold.hill.ground.has(square) {
  some(square)
} else {
  none
}

// Why a ewe was just refused.
pub var refusal: NoPlaceForEwe? = none

// As with a section that's carried, the fold doesn't change until the stroke ends. So it's one step
// to undo.
var stroke = Set<Square>()

pub live fold_on_show = if @brush is some(:ground(paint)) and @stroke.size > 0 {
  painted(game.builder.fold, @stroke.keys(), paint)
} else {
  game.builder.fold
}

pub fn take_up(brush: Brush) {
  put_down()
  game.build(it => it.let_go())
  @chosen = brush
}

pub fn put_down() { (@chosen, @refusal, @stroke) = (none, none, Set()) }

pub fn aim_at(square: Square?) {
  // A finger leaves the hill as soon as it's lifted, and the refusal has yet to be read.
  if square is not none and square != @aimed_at { @refusal = none }
  @aimed_at = square
}

// The cursor starts in the middle of the hill, and never leaves it.
pub fn nudge(right: Int, down: Int) {
  hill = game.builder.fold.hill
  to = (@cursor else Square { x: hill.width / 2, y: hill.height / 2 }).shifted(right, down)
  if hill.ground.has(to) { aim_at(to) }
}

pub fn extend_stroke(squares: [Square]) {
  for square in squares { @stroke.add(square) }
}

pub fn cancel_stroke() { @stroke = Set() }

// A ewe is placed or removed only where the stroke began.
pub fn end_stroke() {
  squares = @stroke.keys()
  cancel_stroke()
  first = squares.first() else return
  match @brush else return {
    :ground(paint) => making.reshape(fold => painted(fold, squares, paint))
    :ewe => {
      hill = game.builder.fold.hill
      @refusal = if hill.ewes.has(first) { none } else { refusal_of_ewe(hill, first) }
      making.reshape(fold => with_ewe_toggled(fold, first))
    }
  }
}

pub fn dab() {
  extend_stroke([@cursor else return])
  end_stroke()
}
