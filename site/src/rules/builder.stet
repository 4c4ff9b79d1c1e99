// A fold that's being built: its walls, the section in the player's hand, and the steps to undo.
import extra/undo
import ./fold { Fold, Obstacle }
import ./square { Square }
import ./wall { Section, Wall }

// A section that's set down where it doesn't fit is stuck there until it's moved, turned or
// flipped.
pub type Stage = off_the_hill | hovering | stuck | laid

// `grip` is the square of the wall that's held. The wall moves with it, and turns about it.
pub data Hand { wall: Wall, grip: Square, stage: Stage }

// The fold doesn't change until a section is set down, so letting go puts everything back.
pub type Builder {
  pub readonly fold: Fold,
  pub readonly hand: Hand? = none,
  history: undo.History<Fold>,
}

pub fn Builder.new(take fold: Fold) -> Builder {
  Builder { fold, history: undo.History<Fold>.new() }
}

pub fn Builder.is_holding(self, section: Section) -> Bool { @hand?.wall.section == section }

// Whether a section is waiting to be given a place.
pub fn Builder.is_carrying(self) -> Bool { @hand is some(hand) and hand.stage != :laid }

// What's in the way of the section that's over the hill.
pub fn Builder.obstacle(self) -> Obstacle? {
  hand = try @hand
  if hand.stage == :off_the_hill { none } else { @fold.obstacle_to(hand.wall) }
}

// Takes hold of a section, whether it's in the cart or already standing.
pub fn Builder.choose(edit self, section: Section) {
  if @is_holding(section) { return }
  center = Square { x: @fold.hill.width / 2, y: @fold.hill.height / 2 }
  @hand = match @fold.wall_of(section) {
    some(wall) => Hand { wall, grip: wall.at, stage: :laid }
    none => Hand { wall: Wall { section, at: center }, grip: center, stage: :off_the_hill }
  }
}

// A press brings the section that's being carried to that square, or takes hold of the wall there.
pub fn Builder.press(edit self, square: Square) {
  if not @is_carrying() {
    @hand = @fold.wall_on(square).map(wall => Hand { wall, grip: square, stage: :laid })
  } else if edit @hand is some(hand) {
    if hand.stage == :stuck and hand.wall.squares().has(square) { hand.grip = square }
    @move_to(square)
  }
}

pub fn Builder.move_to(edit self, square: Square) {
  Hand { wall, grip, stage } = @hand else return
  if square == grip and stage != :off_the_hill { return }
  moved = wall.shifted(square.x - grip.x, square.y - grip.y)
  @hand = Hand { wall: moved, grip: square, stage: :hovering }
}

// Moves the section a step, but never lets its grip leave the map.
pub fn Builder.nudge(edit self, right: Int, down: Int) {
  square = (@hand else return).grip.shifted(right, down)
  if @fold.hill.ground.has(square) { @move_to(square) }
}

pub fn Builder.lift_off(edit self) {
  if edit @hand is some(hand) { hand.stage = :off_the_hill }
}

pub fn Builder.set_down(edit self) {
  Hand { wall, grip, stage } = @hand else return
  if stage == :off_the_hill { return }
  if not @fold.walls.has(wall) { @history.change(edit @fold, fold => _ = fold.lay(wall)) }
  @hand = Hand { wall, grip, stage: if @fold.walls.has(wall) { :laid } else { :stuck } }
}

pub fn Builder.turn(edit self) { @reshape(hand => hand.wall.turned(hand.grip)) }

pub fn Builder.flip(edit self) { @reshape(hand => hand.wall.flipped(hand.grip)) }

// A section that has been set down is set down again, so it's laid as soon as it fits.
fn Builder.reshape(edit self, reshaped: fn(Hand) -> Wall) {
  hand = @hand else return
  @hand = Hand { ..hand, wall: reshaped(hand) }
  if hand.stage is :stuck | :laid { @set_down() }
}

pub fn Builder.let_go(edit self) { @hand = none }

pub fn Builder.put_back(edit self) {
  hand = @hand.take() else return
  @history.change(edit @fold, fold => fold.remove(hand.wall.section))
}

// Puts up other walls in place of these, as one step.
pub fn Builder.rebuild(edit self, other: Fold) {
  @let_go()
  @history.change(edit @fold, fold => fold = copy other)
}

pub fn Builder.can_undo(self) -> Bool { @history.can_undo() }

pub fn Builder.can_redo(self) -> Bool { @history.can_redo() }

pub fn Builder.undo(edit self) {
  if @history.undo(edit @fold) { @let_go() }
}

pub fn Builder.redo(edit self) {
  if @history.redo(edit @fold) { @let_go() }
}
