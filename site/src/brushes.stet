// The brushes, which take the place of the key to the map while a draft is on show.
import ./art/animals { Ewe }
import ./art/stonework { Stonework }
import ./art/terrain { Swatch }
import ./commands
import ./game
import ./painting { Brush }
import ./rules/drafting { NoPlaceForEwe }
import ./rules/hill { Ground }
import ./rules/square { Square }
import ./rules/wall { Wall }

table label_of(brush: Brush) -> Str {
  :ground(:thin)    => "Thin"
  :ground(:fair)    => "Fair"
  :ground(:lush)    => "Lush"
  :ground(:spring)  => "Spring"
  :ground(:bog)     => "Bog"
  :ground(:cliff)   => "Cliff"
  :ground(:boulder) => "Boulder"
  :ewe              => "Ewe"
}

pub view Brushes() {
  <div class="rack">
    <div class="brushes" role="group" aria-label="Brushes">
      for ground in Ground.all key ground.name {
        <BrushButton brush={:ground(ground)}><Swatch ground={ground}/></BrushButton>
      }
      <BrushButton brush={:ewe}>
        <svg viewBox="-22 -21 46 46" aria-hidden="true"><Ewe/></svg>
      </BrushButton>
      <button class="plain" aria-pressed={painting.brush is none} on.click={painting.put_down()}>
        <svg viewBox="-6 -46 92 92" aria-hidden="true">
          <Stonework wall={Wall { section: :elbow, at: Square { x: 0, y: 0 } }}/>
        </svg>
        "Walls"
      </button>
    </div>
  </div>
}

view BrushButton(brush: Brush, children: view()) {
  <button
    class="plain"
    aria-pressed={painting.brush == brush}
    on.click={
      painting.take_up(brush)
      if event.click_count == 0 { commands.nudge(0, 0) }
    }
  >
    children()
    {label_of(brush)}
  </button>
}

pub fn hint_for(brush: Brush) -> Text {
  if painting.refusal is some(refusal) { return sentence_for(refusal) }
  advice: Text = match brush {
    :ground(paint) => "Press or drag to paint {paint.label}."
    :ewe => "Press to place or remove a ewe."
  }

  square = painting.cursor else return advice
  hill = game.builder.fold.hill
  "{square.name()}: {if hill.ewes.has(square) { "a ewe" } else { hill.ground[square].label }}. {advice}"
}

table sentence_for(refusal: NoPlaceForEwe) -> Str {
  :on_the_edge   => "A ewe can’t stand on the edge."
  :not_grass     => "A ewe can only stand on grass."
  :flock_is_full => "A hill has room for only six ewes."
}
