// The key to the map, and the rules in full.
import widgets/shortcuts
import ./art/geometry { middle }
import ./art/portrait { Portrait }
import ./art/terrain { Swatch }
import ./commands { Command }
import ./findings { Trail }
import ./hills/diary { most_made_hills }
import ./rules/fold { Fold }
import ./rules/hill { Ground, Hill }
import ./rules/square { Square }
import ./rules/wall { Wall }

pub view Legend() {
  <ul class="legend" aria-label="Key to the map">
    for ground in Ground.all key ground.name {
      <li><Swatch ground={ground}/>{caption_for(ground)}</li>
    }
  </ul>
}

fn caption_for(ground: Ground) -> Text {
  match ground {
    :thin => "Thin {ground.worth}"
    :fair => "Fair {ground.worth}"
    :lush => "Lush {ground.worth}"
    :spring => "Spring: keep in"
    :bog => "Bog: keep out"
    :cliff => "Cliff"
    :boulder => "Boulder"
  }
}

pub view Help() {
  <div class="help">
    <p>
      "Lay your sections of wall on the grass to shut in the flock. Cliffs and boulders are as good as "
      "wall, and you needn’t use every section. Then send the dog to test it."
    </p>
    <ul>
      <li><strong>"No way out. "</strong>"No ewe may reach a square on the edge of the map."</li>
      <li><strong>"No bog. "</strong>"No ewe may reach a boggy square."</li>
      <li><strong>"Water. "</strong>"Every ewe must be able to reach a spring."</li>
    </ul>
    <Joints/>
    <p>
      "A fold that passes scores every square of grass that the flock can reach, at a point for each "
      "tuft. Grass under a wall doesn’t count."
    </p>
    <h3>"Making a hill"</h3>
    <p>
      "Choose "
      <strong>"Make a hill"</strong>
      " in the list of hills. Pick a brush and drag to paint the "
      "ground, place up to six ewes, and choose the sections. Pick Walls to move your walls again. "
      "There’s one draft, which is saved as you go."
    </p>
    <p>
      "To "<strong>"Finish"</strong>", give it a title, and build a fold that the dog passes. That "
      "becomes the maker’s fold, and sets the stars. A hill that needs no walls can’t be finished."
    </p>
    <h3>"Keeping and sharing"</h3>
    <p>
      "There’s room for {most_made_hills} finished hills under Your hills. You can copy one into a new draft or remove "
      "it, but not edit it. "<strong>"Copy link"</strong>" gives a link that adds it to a friend’s "
      "list, with the maker’s fold hidden and none of your own play. If a link brings back one "
      "of your hills with a wider maker’s fold, yours takes that fold, and you keep your walls, your "
      "best and the stars that you’ve won."
    </p>
    <h3>"Keys"</h3>
    <p>
      "Tab to a section and press Enter to take it, and Enter again to lay it. A right click turns it. "
      "Take a brush in the same way, move it with the arrows, and press Enter to paint."
    </p>
    <shortcuts.Sheet commands={Command.all.filter(it => it.keys != "").map(it => it.shortcut())}/>
  </div>
}

view Joints() {
  live squeeze = [(1, 2), (2, 2), (3, 1), (4, 1)].map(((x, y)) => middle(Square { x, y }))

  <div class="joints">
    <figure>
      <Portrait fold={joint_at(3)}><Trail points={@squeeze}/></Portrait>
      <figcaption>"Corner to corner, a ewe squeezes through."</figcaption>
    </figure>
    <figure>
      <Portrait fold={joint_at(2)}/>
      <figcaption>"Side to side, the wall holds."</figcaption>
    </figure>
  </div>
}

fn joint_at(column: Int) -> Fold {
  var fold =
    Fold(Hill.read(". . . . .\n. . . . .\n* E : . .\n* * : : .") catch _ { panic("bad map") })
  _ = fold.lay(Wall { section: :rod, at: Square { x: 1, y: 1 } })
  _ = fold.lay(Wall { section: :stub, at: Square { x: column, y: 2 }, turns: 1 })
  fold
}
