// The hill that's being played.
import ./art/animals { Flock }
import ./art/geometry { centered_on, full_height, full_width, margin, middle, patch, view_box }
import ./art/stonework { Stonework }
import ./art/terrain { Terrain }
import ./dog
import ./double_click
import ./findings { Findings, RunningDog }
import ./game
import ./gestures
import ./painting
import ./rules/builder { Hand }
import ./rules/hill { Hill }
import ./rules/square { Square, column_name }

pub view Board() {
  live hill = painting.fold_on_show.hill
  live trial = if @hill == game.builder.fold.hill { dog.trial } else { none }

  <div class="board" style.--shape={F64(full_width(@hill)) / F64(full_height(@hill))}>
    <svg
      id="hill"
      viewBox={view_box(@hill)}
      role="application"
      aria-label={
        if painting.brush is none {
          "The hillside. Arrow keys move the section in hand, and Enter lays it."
        } else {
          "The hillside. Arrow keys move the brush, and Enter uses it."
        }
      }
      tabindex="0"
      class.carrying={game.builder.is_carrying()}
      class.painting={painting.brush is not none}
      on.pointerdown={if double_click.admit(event) { gestures.press_hill(event) }}
      on.mousedown={if double_click.admit_held(event) is some(press) { gestures.press_hill(press) }}
      on.pointermove={gestures.move(event)}
      on.pointerleave={gestures.leave_hill()}
      on.contextmenu.prevent={gestures.right_click(event)}
      on.keydown.enter={
        if painting.brush is none { game.build(it => it.set_down()) } else { painting.dab() }
      }
    >
      <Rulers hill={@hill}/>
      <Terrain hill={@hill}/>
      <Walls/>
      if @trial is some(trial) { <Findings trial={trial}/> }
      <Flock hill={@hill}/>
      if @trial is some(trial) { <RunningDog trial={trial}/> }
      if game.builder.hand is some(hand) and hand.stage != :off_the_hill { <Held hand={hand}/> }
      if painting.cursor is some(square) { <path class="cursor" d={patch([square], inset: 1)}/> }
    </svg>
  </div>
}

view Walls() {
  for wall in painting.fold_on_show.walls key wall.section.name {
    <g
      class="wall"
      class.lifted={game.builder.is_holding(wall.section) and game.builder.is_carrying()}
      data-section={wall.section.name}
    >
      <Stonework wall={wall}/>
    </g>
  }
}

// The section in hand has a halo, and a cross on each stone that has no room.
view Held(hand: Hand) {
  live squares = hand.wall.squares()
  live blocked = @squares.filter(square => {
    game.builder.fold.obstacle_on(square, hand.wall.section) is not none
  })

  <g class="held {hand.stage.name}" class.refused={not @blocked.is_empty()}>
    <path class="halo" d={patch(@squares, inset: 5)}/>
    <Stonework wall={hand.wall}/>
    for square in @blocked key (square.x, square.y) {
      <g class="blocked" transform={centered_on(square)}>
        <circle r="11"/>
        <path d="M-4-4l8 8m0-8l-8 8"/>
      </g>
    }
  </g>
}

view Rulers(hill: Hill) {
  <g class="rulers" aria-hidden="true">
    for x in 0..hill.width {
      <text x={middle(Square { x, y: 0 }).x} y={-margin / 2}>{column_name(x)}</text>
    }
    for y in 0..hill.height {
      <text x={-margin / 2} y={middle(Square { x: 0, y }).y}>"{y + 1}"</text>
    }
  </g>
}
