// The buttons under the cart, and a line that says what's going on with the section in hand.
import icons { Icon }
import widgets/shortcuts { KeyCaps }
import ./brushes { hint_for }
import ./commands { Command }
import ./game
import ./painting
import ./rules/builder { Builder }
import ./rules/fold { Obstacle }

pub view Tools() {
  live is_refused = game.builder.obstacle() is not none
    or (painting.brush is not none and painting.refusal is not none)

  <p class="hint" class.refused={@is_refused} role="status">
    {if painting.brush is some(brush) { hint_for(brush) } else { hint(game.builder) }}
  </p>
  <div class="tools">
    <Tool command={:turn} shows_key={true}><Icon name={icons.rotate_cw}/></Tool>
    <Tool command={:flip} shows_key={true}><Icon name={icons.flip_horizontal_2}/></Tool>
    <Tool command={:put_back}><Icon name={icons.archive_restore}/></Tool>
    <Tool command={:undo}><Icon name={icons.undo_2}/></Tool>
    <Tool command={:redo}><Icon name={icons.redo_2}/></Tool>
    <Tool command={:clear}><Icon name={icons.eraser}/></Tool>
  </div>
}

view Tool(command: Command, children: view(), shows_key: Bool = false) {
  <button
    aria-label={command.label}
    disabled={not commands.is_available(command)}
    on.click={commands.run(command)}
  >
    children()
    <span>{command.label}</span>
    if shows_key {
      <span class="key wide-only"><KeyCaps keys={command.shortcut().keys}/></span>
    }
  </button>
}

fn hint(builder: Builder) -> Text {
  hand = builder.hand else {
    if builder.fold.walls.is_empty() { return "Pick a section of wall, or drag one onto the hill." }
    return "Drag a wall to move it, or pick one to turn or flip."
  }

  (name, square) = (hand.wall.section.label, hand.grip.name())
  if builder.obstacle() is some(obstacle) {
    return "{name} won’t fit at {square}: {reason(obstacle)}."
  }

  match hand.stage {
    :off_the_hill => "{name} in hand. Choose a place for it on the hill."
    :hovering | :stuck => "{name} fits at {square}."
    :laid => "{name} laid at {square}."
  }
}

fn reason(obstacle: Obstacle) -> Text {
  match obstacle {
    :off_the_map => "it hangs off the map"
    :ground(ground) => "{ground.label} is in the way"
    :ewe => "a ewe is in the way"
    :wall(section) => "the {section.label} is in the way"
  }
}
