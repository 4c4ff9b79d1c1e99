// What the buttons and the keys do. One table feeds both, and the help sheet too.
import widgets/shortcuts { Keys }
import ./dog
import ./game
import ./painting

pub table Command | label: Str     | keys: Str {
  turn            | "Turn"         | "r"
  flip            | "Flip"         | "f"
  put_back        | "Put back"     | "backspace"
  let_go          | "Let go"       | "escape"
  up              | "Move up"      | "up"
  down            | "Move down"    | "down"
  left            | "Move left"    | "left"
  right           | "Move right"   | "right"
  undo            | "Undo"         | "mod+z"
  redo            | "Redo"         | "mod+shift+z"
  clear           | "Clear"        | ""
  test_fold       | "Send the dog" | "d"
}

pub fn Command.shortcut(self) -> shortcuts.Command<Command> {
  keys = Keys.of(@keys) else panic("{@keys} isn't a shortcut")
  shortcuts.Command { id: self, label: @label, keys }
}

pub fn is_available(command: Command) -> Bool {
  match command {
    :turn | :flip | :put_back => game.builder.hand is not none
    :let_go | :up | :down | :left | :right =>
      game.builder.hand is not none or painting.brush is not none
    :undo => game.builder.can_undo()
    :redo => game.builder.can_redo()
    :clear => not game.builder.fold.walls.is_empty()
    :test_fold => game.has_ewes
  }
}

pub fn run(command: Command) {
  match command {
    :turn => game.build(it => it.turn())
    :flip => game.build(it => it.flip())
    :put_back => game.build(it => it.put_back())
    :let_go => if painting.brush is none {
      game.build(it => it.let_go())
    } else {
      painting.put_down()
    }
    :up => nudge(0, -1)
    :down => nudge(0, 1)
    :left => nudge(-1, 0)
    :right => nudge(1, 0)
    :undo => game.build(it => it.undo())
    :redo => game.build(it => it.redo())
    :clear => game.replace_walls([])
    :test_fold => if dog.is_out { dog.hurry() } else { dog.send() }
  }
}

// The hill takes the focus, so that Enter lays the section and doesn't press some button.
pub fn nudge(right: Int, down: Int) {
  if painting.brush is none {
    game.build(it => it.nudge(right, down))
  } else {
    painting.nudge(right, down)
  }

  Window.focus("hill")
}

var listener = shortcuts.Listener()

pub fn hear(key: KeyEvent) {
  available =
    Command.all.filter(command => is_available(command)).map(command => command.shortcut())
  if @listener.press(key, available) is some(command) { run(command) }
}
