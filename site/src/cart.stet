// The cart of wall sections.
import ./art/stonework { SectionPicture }
import ./commands
import ./double_click
import ./game
import ./gestures
import ./painting
import ./rules/square { Square }
import ./rules/wall { Section, Wall }

pub view Cart() {
  <div class="cart" role="group" aria-label="Wall sections">
    for section in game.builder.fold.hill.sections key section.name {
      <CartSection section={section}/>
    }
  </div>
}

// A drag that begins here is heard here until it ends, even while it's over the hill.
view CartSection(section: Section) {
  live is_held = game.builder.is_holding(section)
  live standing = game.builder.fold.wall_of(section)
  live held = if @is_held { game.builder.hand?.wall } else { none }

  <button
    class="plain"
    class.used={@standing is not none}
    aria-label={section.label}
    aria-description={if @standing is some(wall) { "Laid at {wall.at.name()}" }}
    aria-pressed={@is_held}
    on.pointerdown={if double_click.admit(event) { gestures.press_cart(event, section) }}
    on.mousedown={
      if double_click.admit_held(event) is some(press) { gestures.press_cart(press, section) }
    }
    on.pointermove={gestures.move(event)}
    on.contextmenu.prevent={gestures.right_click(event)}
    on.click={if event.click_count == 0 { choose_by_key(section) }}
  >
    <SectionPicture wall={@held else @standing else Wall { section, at: Square { x: 0, y: 0 } }}/>
  </button>
}

// With no pointer to say where, the section starts in the middle of the hill.
fn choose_by_key(section: Section) {
  painting.put_down()
  game.build(it => it.choose(section))
  commands.nudge(0, 0)
}

// The section that's being dragged, while it's between the cart and the hill.
pub view DraggedSection() {
  drag = gestures.drag else return
  hand = game.builder.hand else return

  if drag.has_moved and hand.stage == :off_the_hill {
    <div class="dragged" style.left="{drag.latest.client_x}px" style.top="{drag.latest.client_y}px">
      <SectionPicture wall={hand.wall}/>
    </div>
  }
}
