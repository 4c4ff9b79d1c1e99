import ./helpers { at, names }
import ./hill { Hill }

const map = """
  . . . . . .
  . . . . . .
  . . . . E .
  . . # . . .
  . . . . . .
  """

fn with_rod_at(name: Str) -> Builder {
  var builder = Builder(Fold(Hill.read(map)))
  builder.choose(:rod)
  builder.press(at(name))
  builder.set_down()
  builder
}

fn standing(builder: Builder) -> Text { names(builder.fold.walls.flat_map(wall => wall.squares())) }

test "a wall is dragged by the stone that was pressed" {
  var builder = with_rod_at("B1")
  builder.press(at("C1"))
  builder.move_to(at("D2"))
  expect standing(builder) == "A1 B1 C1"
  builder.set_down()
  expect standing(builder) == "B2 C2 D2"
}

test "letting go in the middle of a move leaves the wall where it stood" {
  var builder = with_rod_at("B1")
  builder.nudge(0, 1)
  builder.turn()
  builder.let_go()
  expect standing(builder) == "A1 B1 C1"
}

test "a section that doesn't fit is stuck, and is laid once it's turned to fit" {
  var builder = with_rod_at("B4")
  expect builder.hand?.stage == some(:stuck) and builder.obstacle() == some(:ground(:cliff))
  expect standing(builder) == "" and not builder.can_undo()
  builder.turn()
  expect standing(builder) == "B3 B4 B5" and not builder.is_carrying()
}

test "a stuck section is taken by the stone that's pressed, and doesn't jump to it" {
  var builder = with_rod_at("B4")
  builder.press(at("C4"))
  builder.move_to(at("C2"))
  builder.set_down()
  expect standing(builder) == "A2 B2 C2"
}

test "a section that's off the hill can't be set down" {
  var builder = with_rod_at("B1")
  builder.choose(:stub)
  builder.move_to(at("A5"))
  builder.lift_off()
  builder.set_down()
  expect standing(builder) == "A1 B1 C1"
}

test "a nudge stops at the edge" {
  var builder = with_rod_at("B1")
  builder.nudge(0, -1)
  expect builder.hand?.grip == at("B1")
}

test "each change is one step to undo, and pressing a wall without moving it is none" {
  var builder = with_rod_at("B1")
  builder.press(at("A1"))
  builder.set_down()
  builder.put_back()
  expect standing(builder) == ""
  builder.undo()
  expect standing(builder) == "A1 B1 C1"
  builder.undo()
  expect standing(builder) == "" and not builder.can_undo()
  builder.redo()
  expect standing(builder) == "A1 B1 C1"
}

type Column = Int where 0 <= it < 6
type Row = Int where 0 <= it < 5

type Act =
  | choose(Section)
  | press(Column, Row)
  | move(Column, Row)
  | set_down
  | turn
  | flip
  | nudge_right
  | lift_off
  | let_go
  | put_back
  | clear
  | undo
  | redo

fn perform(edit builder: Builder, act: Act) {
  match act {
    :choose(section) => builder.choose(section)
    :press(x, y) => builder.press(Square { x, y })
    :move(x, y) => builder.move_to(Square { x, y })
    :set_down => builder.set_down()
    :turn => builder.turn()
    :flip => builder.flip()
    :nudge_right => builder.nudge(1, 0)
    :lift_off => builder.lift_off()
    :let_go => builder.let_go()
    :put_back => builder.put_back()
    :clear => builder.replace_fold(Fold(Hill.read(map)))
    :undo => builder.undo()
    :redo => builder.redo()
  }
}

test "whatever is done, the hand is on its wall and is right about whether it's laid" (
  acts: List<Act>,
) {
  var builder = with_rod_at("B1")
  for act in acts {
    perform(edit builder, act)
    hand = builder.hand else continue
    expect hand.wall.squares().has(hand.grip)
    if hand.stage == :laid { expect builder.fold.walls.has(hand.wall) }
    if hand.stage == :stuck { expect builder.obstacle() is not none }
  }
}

test "undo and redo walk up and down a plain list of the folds that have stood" (acts: List<Act>) {
  var builder = with_rod_at("B1")
  var folds: List<Fold> = [Fold(Hill.read(map)), builder.fold], now = 1
  for act in acts {
    perform(edit builder, act)
    if act == :undo {
      now = max(now - 1, 0)
    } else if act == :redo {
      now = min(now + 1, folds.size - 1)
    } else if builder.fold != folds[now] {
      now += 1
      folds.truncate(now)
      folds.push(builder.fold)
    }

    expect builder.fold == folds[now]
    expect builder.can_undo() == (now > 0) and builder.can_redo() == (now < folds.size - 1)
  }
}
