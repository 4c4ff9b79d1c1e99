// A fold that's being built: its walls, the section in the player's hand, and the steps to undo.
import extra/undo
import ./fold { Fold, Obstacle, has_room_for }
import ./square { Square }
import ./wall { Section, Wall, covers }

// A section that's set down where it doesn't fit is stuck there until it's moved, turned or
// flipped.
pub type Stage = off_the_hill | hovering | stuck | laid

// `grip` is the square of the wall that's held. The wall moves with it, and turns about it.
pub data Hand { wall: Wall, grip: Square, stage: Stage }

// The fold doesn't change until a section is set down, so letting go puts everything back.
pub type Builder {
  pub readonly fold: Fold,
  pub readonly hand: Hand? = none,
  history: undo.History<Fold>,
}
  // The hand is on its wall, and is right about whether that stands or is stuck.
  claim if @hand is some(hand) { covers(hand.wall, hand.grip) }
  claim if @hand is some(hand) and hand.stage == :laid { @fold.walls.has(hand.wall) }
  claim if @hand is some(hand) and hand.stage == :stuck { not has_room_for(@fold, hand.wall) }
  claim @history.max_steps > 0
  // Whatever changes the walls is one step to undo, and anything else is none.
  claim every method except [undo, redo] {
    if @fold == old @fold {
      identical(@history, old @history)
    } else {
      fold_after_undo(self) == old @fold
    }
  }

// Neither the walls nor the steps to undo are any different.
spec fn only_hand_differs(a: Builder, b: Builder) -> Bool {
  identical(a.fold, b.fold) and identical(a.history, b.history)
}

spec fn walls_besides(fold: Fold, section: Section) -> [Wall] {
  fold.walls.filter(wall => wall.section != section)
}

// `wall` has taken the place of its section's old wall if there was room, and nothing else is
// changed.
spec fn is_laid_if_room(before: Fold, wall: Wall, after: Fold) -> Bool {
  identical(after.hill, before.hill)
    and if has_room_for(before, wall) and not before.walls.has(wall) {
      after.walls == walls_besides(before, wall.section) + [wall]
    } else {
      after.walls == before.walls
    }
}

pub fn Builder.new(take fold: Fold) -> Builder {
  Builder { fold, history: undo.History<Fold>.new() }
}

pub fn Builder.is_holding(self, section: Section) -> Bool { @hand?.wall.section == section }

// Whether a section is waiting to be given a place.
pub fn Builder.is_carrying(self) -> Bool { @hand is some(hand) and hand.stage != :laid }

// What's in the way of the section that's over the hill.
pub fn Builder.obstacle(self) -> Obstacle? {
  hand = try @hand
  if hand.stage == :off_the_hill { none } else { @fold.obstacle_to(hand.wall) }
}

// Takes hold of a section, whether it's in the cart or already standing.
pub fn Builder.choose(edit self, section: Section) {
  claim only_hand_differs(self, old self) and @is_holding(section)

  // A wall is taken up where it stands, so choosing it and setting it down doesn't move it.
  claim if not old @is_holding(section) {
    every wall in @fold.walls {
      if wall.section == section { @hand == Hand { wall, grip: wall.at, stage: :laid } }
    }
  }

  if @is_holding(section) { return }
  center = Square { x: @fold.hill.width / 2, y: @fold.hill.height / 2 }
  @hand = match @fold.wall_of(section) {
    some(wall) => Hand { wall, grip: wall.at, stage: :laid }
    none => Hand { wall: Wall { section, at: center }, grip: center, stage: :off_the_hill }
  }
}

// A press brings the section that's being carried to that square, or takes hold of the wall there.
pub fn Builder.press(edit self, square: Square) {
  claim only_hand_differs(self, old self)
  claim match old @hand {
    some(was) if was.stage != :laid =>
      @hand is some(hand) and hand.wall.section == was.wall.section and hand.grip == square
    else => match @hand {
      some(hand) => hand.stage == :laid and hand.grip == square
      none => every wall in @fold.walls { not covers(wall, square) }
    }
  }

  if not @is_carrying() {
    @hand = @fold.wall_on(square).map(wall => Hand { wall, grip: square, stage: :laid })
  } else if edit @hand is some(hand) {
    if hand.stage == :stuck and hand.wall.squares().has(square) { hand.grip = square }
    @move_to(square)
  }
}

pub fn Builder.move_to(edit self, square: Square) {
  claim only_hand_differs(self, old self)
  claim if old @hand is some(was) {
    @hand is some(hand)
      and hand.grip == square
      and hand.wall == was.wall.shifted(square.x - was.grip.x, square.y - was.grip.y)
  }

  Hand { wall, grip, stage } = @hand else return
  if square == grip and stage != :off_the_hill { return }
  moved = wall.shifted(square.x - grip.x, square.y - grip.y)
  @hand = Hand { wall: moved, grip: square, stage: :hovering }
}

// Moves the section a step, but never lets its grip leave the map.
pub fn Builder.nudge(edit self, right: Int, down: Int) {
  claim only_hand_differs(self, old self)
  claim if old @hand is some(was) {
    if @fold.hill.ground.has(was.grip.shifted(right, down)) {
      @hand is some(hand)
        and hand.wall == was.wall.shifted(right, down)
        and hand.grip == was.grip.shifted(right, down)
    } else {
      @hand == was
    }
  }

  square = (@hand else return).grip.shifted(right, down)
  if @fold.hill.ground.has(square) { @move_to(square) }
}

pub fn Builder.lift_off(edit self) {
  claim only_hand_differs(self, old self)
  claim if old @hand is some(was) { @hand == Hand { ..was, stage: :off_the_hill } }

  if edit @hand is some(hand) { hand.stage = :off_the_hill }
}

pub fn Builder.set_down(edit self) {
  claim match old @hand {
    some(was) if was.stage != :off_the_hill => is_laid_if_room(old @fold, was.wall, @fold)
      and @hand == Hand { ..was, stage: if @fold.walls.has(was.wall) { :laid } else { :stuck } }
    else => identical(self, old self)
  }

  Hand { wall, grip, stage } = @hand else return
  if stage == :off_the_hill { return }
  if not @fold.walls.has(wall) { @history.change(edit @fold, fold => _ = fold.lay(wall)) }
  @hand = Hand { wall, grip, stage: if @fold.walls.has(wall) { :laid } else { :stuck } }
}

pub fn Builder.turn(edit self) {
  claim match old @hand {
    some(was) => is_reshaped(old self, was, was.wall.turned(was.grip), self)
    none => identical(self, old self)
  }

  @reshape(hand => hand.wall.turned(hand.grip))
}

pub fn Builder.flip(edit self) {
  claim match old @hand {
    some(was) => is_reshaped(old self, was, was.wall.flipped(was.grip), self)
    none => identical(self, old self)
  }

  @reshape(hand => hand.wall.flipped(hand.grip))
}

spec fn is_reshaped(before: Builder, was: Hand, wall: Wall, after: Builder) -> Bool {
  after.hand is some(hand) and hand.wall == wall and hand.grip == was.grip and match was.stage {
    :stuck | :laid =>
      is_laid_if_room(before.fold, wall, after.fold) and hand.stage is :stuck | :laid
    :off_the_hill | :hovering => only_hand_differs(after, before) and hand.stage == was.stage
  }
}

// A section that has been set down is set down again, so it's laid as soon as it fits.
fn Builder.reshape(edit self, reshaped: fn(Hand) -> Wall) {
  hand = @hand else return
  is_down = hand.stage is :stuck | :laid
  @hand = Hand { ..hand, wall: reshaped(hand), stage: if is_down { :hovering } else { hand.stage } }
  if is_down { @set_down() }
}

pub fn Builder.let_go(edit self) {
  claim only_hand_differs(self, old self) and @hand is none

  @hand = none
}

pub fn Builder.put_back(edit self) {
  claim @hand is none and identical(@fold.hill, old @fold.hill)
  claim @fold.walls == match old @hand {
    some(was) => walls_besides(old @fold, was.wall.section)
    none => old @fold.walls
  }

  hand = @hand.take() else return
  @history.change(edit @fold, fold => fold.remove(hand.wall.section))
}

// Replaces both the walls and the hill that they stand on, as one step.
pub fn Builder.replace_fold(edit self, other: Fold) {
  claim @fold == other and @hand is none

  @let_go()
  @history.change(edit @fold, fold => fold = copy other)
}

pub fn Builder.can_undo(self) -> Bool { @history.can_undo() }

pub fn Builder.can_redo(self) -> Bool { @history.can_redo() }

pub fn Builder.undo(edit self) {
  claim if old @can_undo() { fold_after_redo(self) == old @fold } else { identical(self, old self) }

  if @history.undo(edit @fold) { @hand = none }
}

pub fn Builder.redo(edit self) {
  claim if old @can_redo() { fold_after_undo(self) == old @fold } else { identical(self, old self) }

  if @history.redo(edit @fold) { @hand = none }
}

// A claim can't make a call that edits, so these make it on a copy.
fn fold_after_undo(take builder: Builder) -> Fold {
  builder.undo()
  builder.fold
}

fn fold_after_redo(take builder: Builder) -> Fold {
  builder.redo()
  builder.fold
}
